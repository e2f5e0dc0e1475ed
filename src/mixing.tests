import ./rigs

const front = sphere.direction(0.0, 0.0)

test "one speaker is heard where it hangs, as a point" {
  heard = Impression.of([sphere.direction(25.0, 0.0), front], [-0.1, 0.0])
  expect heard.direction_error(front).is_near(25.0, 1e-9)
  expect heard.spread().is_near(0.0, 1e-5)
  expect heard.loudness().is_near(-20.0, 1e-9)
}

test "a stereo pair is heard in the middle, and spread to both speakers" {
  heard = Impression.of([sphere.direction(30.0, 0.0), sphere.direction(-30.0, 0.0)], [1.0, 1.0])
  expect heard.direction_error(front).is_near(0.0, 1e-9)
  expect heard.spread().is_near(30.0, 1e-9)
  expect heard.loudness().is_near(3.0103, 1e-4)
}

test "a sound from all around isn't counted as well placed" {
  expect Impression.of(rigs.ring(4, 0.0), [1.0, 1.0, 1.0, 1.0]).direction_error(front) == 90.0
}

test "panning alone does well on an even sphere of speakers" {
  mix = Mix.panned(rigs.icosahedron(), 2)
  for patch in sphere.grid(100) {
    heard = mix.hear(patch.direction)
    expect heard.direction_error(patch.direction) < 1.0
    expect heard.spread() < 42.0
    expect heard.loudness().abs() < 0.1
  }
}
