const usual = Timing { sample_rate: 48_000, speed_of_sound: 343 }

// A sample is one centimetre long.
const centimetres = Timing { sample_rate: 34_300, speed_of_sound: 343 }

test delay {
  5, 5, usual              => 0
  1.57, 5, usual           => 480
  4, 5, usual              => 140
  4, 5, Timing { sample_rate: 44_100, speed_of_sound: 350 } => 126
  4.995001, 5, centimetres => 0
  4.995, 5, centimetres    => 1
  0.01, 10_000, Timing { sample_rate: 100_000_000, speed_of_sound: 1 } => 999_999_000_000
}

test "a muted speaker isn't the farthest" {
  expect farthest(
    layout.parse("name,x,y,z,muted\na,2,0,0,\nb,9,0,0,yes\nc,0,3,0,\nd,0,0,1,").speakers
  ) == 3
}
