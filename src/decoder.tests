const usual = Timing { sample_rate: 48_000, speed_of_sound: 343 }

fn written(normalization: Normalization) -> Text {
  speakers = layout.parse("""
    name,x,y,z,muted
    off,9,0,0,yes
    far,4,0,0,no
    "near, left",0,1,0,no
    """).speakers

  mix = Mix {
    order: 1,
    speakers: [speakers[1].direction, speakers[2].direction],
    matrix: [0.5, -1e-17, 0.0, 0.25, 0.5, 0.25, 0.0, -0.125],
  }

  to_csv(feeds(speakers, mix, usual, normalization), 4)
}

test "a near speaker is delayed and turned down, and a muted one keeps its place" {
  expect written(:n3d).lines() == [
    "name,delay_samples,acn0,acn1,acn2,acn3",
    "off,0,0,0,0,0",
    "far,0,0.5,0,0,0.25",
    `"near, left",420,0.125,0.0625,0,-0.03125`,
  ]
}

test "SN3D's higher channels are weaker, so their gains are higher" {
  expect written(:sn3d).lines()[2] == "far,0,0.5,0,0,0.433012702"
}

test "a gain is written as its exact value" (gain: Gain) {
  expect Gain.read(gain_text(gain)) == gain
}

test gain_text {
  10           => "10"
  -0.000000001 => "-0.000000001"
  1.05         => "1.05"
}

test "each channel of a high order gets its own SN3D weight" {
  var expected = List<F64>()
  for n in 0..=15 { expected.grow_by(2 * n + 1, F64(2 * n + 1).sqrt() / 8.0) }
  gains = real_gains(List.filled(256, 0.5), 2, 8, :sn3d)
  expect gains.size == 256
  for at, gain in gains { expect (F64(gain.units) / 1e9).is_near(expected[at], 1e-9) }
}
