import math
import ./textbook

test "the channels are AmbiX's, with N3D weights" (around: u8, up: u8) {
  (azimuth, elevation) = (F64(around) * 1.5 - 180.0, F64(up) * 180.0 / 255.0 - 90.0)
  expected = textbook.ambix(azimuth, elevation)
  for channel, value in encode(sphere.direction(azimuth, elevation), 3) {
    expect value.is_near(expected[channel] * F64(2 * degree(channel) + 1).sqrt(), 1e-12)
  }
}

// The addition theorem can't see a channel whose sign is wrong, or two that have changed places.
test "each channel of a high order is the one that AmbiX defines" (around: u8, up: u8) {
  (azimuth, elevation) = (F64(around) * 1.41 + 17.0, (F64(up) * 0.7 + 113.0) % 180.0 - 90.0)
  channels = encode(sphere.direction(azimuth, elevation), 20)
  expected = textbook.ambix_to(20, azimuth, elevation)
  expect channels.size == expected.size
  for channel, value in channels {
    expect value.is_near(expected[channel] * F64(2 * channel.isqrt() + 1).sqrt(), 1e-7)
  }
}

test "high orders obey the addition theorem" {
  (a, b) = (sphere.direction(20.0, each(-90.0, 5.0, 71.0)), sphere.direction(-133.0, 40.0))
  (from_a, from_b) = (encode(a, 40), encode(b, 40))
  for n in 0..=40 {
    (first, end) = (n * n, channel_count(n))
    expected = F64(2 * n + 1) * legendre_polynomial(n, a.dot(b))
    expect math.dot(from_a[first..end], from_b[first..end]).is_near(expected, 1e-9)
  }
}

test "the ideal focus and its weights are the published ones" {
  (order, focus) = each((0, 0.0), (1, 0.57735), (2, 0.77460), (3, 0.86114), (7, 0.96029))
  expect ideal_focus(order).is_near(focus, 1e-5)
  weights = focus_weights(3)
  expect [0, 3, 4, 15].map(channel => weights[channel].round_to(3)) == [1.0, 0.861, 0.612, 0.305]
}

test "what's the same above and below is the mean of a sound and its mirror image" {
  (up, down) = (encode(sphere.direction(25.0, 40.0), 5), encode(sphere.direction(25.0, -40.0), 5))
  for at, value in same_above_and_below(up + down, 5) {
    expect value.is_near((up[at % 36] + down[at % 36]) / 2.0, 1e-12)
  }
}
