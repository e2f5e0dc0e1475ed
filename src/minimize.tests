// Rosenbrock's function, whose minimum is at (1, 1), at the end of a narrow and curved valley.
fn valley(point: [F64]) -> Slope {
  (x, y) = (point[0], point[1])
  Slope {
    cost: (1.0 - x).powi(2) + 100.0 * (y - x * x).powi(2),
    gradient: [2.0 * (x - 1.0) - 400.0 * x * (y - x * x), 200.0 * (y - x * x)],
  }
}

test "it follows a curved valley to the bottom" {
  found = search(each([-1.2, 1.0], [3.0, -4.0], [0.0, 0.0]), 100, valley)
  expect found.point.all(x => x.is_near(1.0, 1e-3))
}

test "it stays at a minimum" {
  expect search([1.0, 1.0], 100, valley) == Minimum { point: [1.0, 1.0], cost: 0.0 }
}

test "it never ends worse than it started" (x: i8, y: i8, steps: u8) {
  start = [F64(x), F64(y)]
  found = search(start, steps, valley)
  expect found.cost <= valley(start).cost
  expect found.cost == valley(found.point).cost
}

test "it steps back from where the function has no value" {
  found = search([5.0], 100, point => Slope {
    cost: point[0] - point[0].ln(),
    gradient: [1.0 - 1.0 / point[0]],
  })

  expect found.point[0].is_near(1.0, 1e-3)
}
