test "the lowest elevation is in reach all the way around, and nothing below it" {
  for lowest in -89..=0 {
    for azimuth in -179..180 by 2 {
      expect Scope.above(lowest).has(sphere.direction(F64(azimuth), F64(lowest)))
      expect not Scope.above(lowest).has(sphere.direction(F64(azimuth), F64(lowest) - 0.001))
    }
  }
}

fn order_all_around(requested: Order, speaker_count: Int) -> Order {
  Scope.above(-90).usable_order(requested, speaker_count)
}

test order_all_around {
  3, 16               => 3
  3, 15               => 2
  3, 100              => 3
  1, 4                => 1
  1, 3                => 0
  0, 50               => 0
  Int.max_value(), 64 => 7
}

fn order_on_horizon(requested: Order, speaker_count: Int) -> Order {
  Scope.horizon.usable_order(requested, speaker_count)
}

test order_on_horizon {
  3, 8                => 3
  3, 7                => 3
  3, 6                => 2
  3, 3                => 1
  3, 2                => 0
  3, 1                => 0
  1, 50               => 1
  Int.max_value(), 64 => 31
}

expect [0, 1, 3].map(order => Scope.horizon.ideal_spread(order)) == [90.0, 45.0, 22.5]
