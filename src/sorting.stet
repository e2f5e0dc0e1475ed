// Puts the speakers in an order that doesn't depend on how they were listed. Sums of floats round
// differently in another order, and a search can grow that into a different answer. So searches
// take the types below, which only this module can make.
import ./mixing { Mix }
import ./sphere { Direction }

// `given_at` has the position of each in the list that was given.
pub type SortedSpeakers { pub readonly directions: List<Direction>, given_at: List<Int> }

pub fn SortedSpeakers.new(given: [Direction]) -> SortedSpeakers {
  given_at =
    List.filled_by(given.size, at => at).sorted_by(at => (given[at].z, given[at].y, given[at].x))
  SortedSpeakers { directions: given_at.map(at => given[at]), given_at }
}

// Takes a mix for these speakers, and returns its matrix with the rows in the order that was given.
pub fn SortedSpeakers.unsorted_matrix(self, mix: Mix) -> List<F64> {
  var rows = List.filled(@given_at.size, List<F64>())
  for sorted_at, given_at in @given_at { rows[given_at] = copy mix.row(sorted_at) }
  rows.flatten()
}

// A finished mix, with its speakers and its rows sorted, to be measured.
pub type SortedMix { pub readonly mix: Mix }

pub fn SortedMix.new(given: Mix) -> SortedMix {
  speakers = SortedSpeakers(given.speakers)
  matrix = speakers.given_at.flat_map(at => copy given.row(at))
  SortedMix { mix: Mix { order: given.order, speakers: speakers.directions, matrix } }
}

// What a search for a matrix takes. Speakers in one direction keep one mix only if all their
// numbers are equal, so here directions that differ only by rounding have been made equal.
pub type MergedSpeakers { pub readonly directions: List<Direction> }

// Any that are `added` come last, where a search that moves one can find it.
pub fn SortedSpeakers.merged(self, added: [Direction] = []) -> MergedSpeakers {
  MergedSpeakers { directions: sphere.merged(@directions + added) }
}
