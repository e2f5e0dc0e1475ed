fn order_on_horizon(requested: Order, speaker_count: Int) -> Order {
  Scope.horizon.usable_order(requested, speaker_count)
}

test order_on_horizon {
  3, 8                => 3
  3, 7                => 3
  3, 6                => 2
  3, 3                => 1
  3, 2                => 0
  3, 1                => 0
  1, 50               => 1
  Int.max_value(), 64 => 31
}

expect [0, 1, 3].map(order => Scope.horizon.ideal_spread(order)) == [90.0, 45.0, 22.5]
