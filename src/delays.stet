// Holds back the nearer speakers, so that all the sound reaches the listener together.
import ./layout { Distance, Metres, Speaker }

// The upper bounds are far above any real value, and keep the arithmetic exact.
pub type SampleRate = Int where 1 <= it <= 100_000_000
pub type SpeedOfSound = Int where 1 <= it <= 100_000

// In samples and in metres per second.
pub data Timing { sample_rate: SampleRate, speed_of_sound: SpeedOfSound }

// The distance of the farthest speaker that plays.
pub fn farthest(speakers: [Speaker]) -> Distance {
  require speakers.any(speaker => not speaker.is_muted)

  claim speakers.all(speaker => speaker.is_muted or speaker.distance <= result)
  claim speakers.any(speaker => not speaker.is_muted and speaker.distance == result)

  playing = speakers.filter(speaker => not speaker.is_muted)
  (playing.max_by(speaker => speaker.distance) else panic("a speaker plays")).distance
}

// Whether sound that's delayed by `delay` samples and then travels `distance` arrives within half a
// sample of sound that travels `reference` at once. Times are multiplied by the sample rate and by
// the speed in micrometres per second, to make them whole numbers.
pub spec fn arrives_with(delay: Int, distance: Metres, reference: Metres, timing: Timing) -> Bool {
  one_sample = timing.speed_of_sound * 1_000_000
  arrival = delay * one_sample + distance.units * timing.sample_rate
  -one_sample <= 2 * (arrival - reference.units * timing.sample_rate) <= one_sample
}

// The delay, in samples, that makes a speaker at `distance` seem to be at `reference`.
pub fn delay(distance: Distance, reference: Distance, timing: Timing) -> Int {
  require distance <= reference

  claim result >= 0
  claim if distance == reference { result == 0 }
  claim arrives_with(result, distance, reference, timing)

  head_start = (reference - distance).units * timing.sample_rate
  one_sample = timing.speed_of_sound * 1_000_000
  (head_start + one_sample / 2) / one_sample
}
