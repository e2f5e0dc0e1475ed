import random
import ./rigs

test "a mix is sorted alike however it's listed, and its rows go back where they were" (seed: u32) {
  var rng = random.new(seed), speakers = rigs.lopsided()
  rng.shuffle(edit speakers)
  (listed, shuffled) = (labeled_mix(rigs.lopsided()), labeled_mix(speakers))
  expect SortedMix(shuffled).mix == SortedMix(listed).mix
  expect SortedSpeakers(speakers).unsorted_matrix(SortedMix(listed).mix) == shuffled.matrix
}

// Each row is its speaker's direction, which shows if the two are parted.
fn labeled_mix(speakers: [Direction]) -> Mix {
  Mix {
    order: 1,
    speakers,
    matrix: speakers.flat_map(toward => [1.0, toward.x, toward.y, toward.z]),
  }
}

test "an added speaker comes last, and is merged with one in its direction" {
  (low, high) = (sphere.direction(0.0, -30.0), sphere.direction(0.0, 30.0))
  expect SortedSpeakers([high, low]).merged([sphere.direction(1e-9, -30.0)]).directions
    == [low, high, low]
}
