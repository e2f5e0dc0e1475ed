// The sounds that a room is designed and judged for, and what follows from that choice.
import ./harmonics { Order }
import ./mixing
import ./sphere { Direction, Vector }

// The elevation below which the room has nothing to offer, in degrees. The horizon always counts.
pub type Lowest = Int where -90 <= it <= 0

pub type Scope =
  | above(Lowest)  // every direction from this elevation up
  | horizon        // the directions at elevation 0

// Its lowest and its highest elevation.
pub fn Scope.elevations(self) -> (Lowest, Int) {
  match self {
    :above(lowest) => (lowest, 90)
    :horizon => (0, 0)
  }
}

// It compares heights, since an elevation that's worked out again can round to just below `lowest`.
pub fn Scope.has(self, toward: Direction) -> Bool {
  match self {
    :above(lowest) => toward.z >= sphere.direction(0.0, F64(lowest)).z
    :horizon => toward.z == 0.0
  }
}

// It takes a speaker for each channel, and around the horizon only 2N + 1 of them differ.
pub fn Scope.speakers_needed(self, order: Order) -> Int {
  match self {
    :above(_) => harmonics.channel_count(order)
    :horizon => 2 * order + 1
  }
}

// The order to decode at.
pub fn Scope.usable_order(self, requested: Order, speaker_count: Int) -> Order {
  require speaker_count >= 1

  claim result <= requested
  claim if self is :horizon {
    2 * result + 1 <= speaker_count and (result == requested or 2 * result + 3 > speaker_count)
  } else {
    (result + 1) * (result + 1) <= speaker_count
      and (result == requested or (result + 2) * (result + 2) > speaker_count)
  }

  carried = match self {
    :above(_) => speaker_count.isqrt() - 1
    :horizon => (speaker_count - 1) / 2
  }

  min(requested, carried)
}

// The spread that an even sphere of speakers gives, or an even ring.
pub fn Scope.ideal_spread(self, order: Order) -> F64 {
  match self {
    :above(_) => mixing.ideal_spread(order)
    :horizon => 90.0 / F64(order + 1)
  }
}

// The part of a speaker's direction, or of an energy vector, that's judged.
pub fn Scope.judged(self, vector: Vector) -> Vector {
  match self {
    :above(_) => vector
    :horizon => Vector { ..vector, z: 0.0 }
  }
}
