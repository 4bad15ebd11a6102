fn points_of(steps: [Step]) -> List<Point> { gaussian_points(steps) else panic("no convergence") }

fn moment(points: [Point], power: Int) -> F64 {
  points.sum(point => point.weight * point.at.powi(power))
}

test "three Legendre steps give the textbook rule" {
  points = points_of(legendre_steps(3))
  nodes = [0.5 - 0.15.sqrt(), 0.5, 0.5 + 0.15.sqrt()]
  weights = [5.0 / 18.0, 8.0 / 18.0, 5.0 / 18.0]
  expect points.size == 3
  for k, point in points {
    expect point.at.is_near(nodes[k], 1e-15) and point.weight.is_near(weights[k], 1e-15)
  }
}

test "n nodes integrate each power below 2n" {
  count = each(1, 2, 7, 40)
  points = points_of(legendre_steps(count))
  for power in 0..2 * count {
    expect moment(points, power).is_near(1.0 / F64(power + 1), 1e-14)
  }
}

test "tiny outer weights keep their digits" {
  // These are Laguerre's polynomials, whose weight exp(-x) has the factorials as its moments.
  points =
    points_of(List.filled_by(60, k => Step { alpha: F64(2 * k + 1), beta: F64(max(k * k, 1)) }))

  expect points[59].weight < 1e-90
  for power in 0..120 {
    expect (moment(points, power) / F64(power + 1).gamma()).is_near(1.0, 1e-11)
  }
}

test "a matrix that's empty or holds a NaN has no rule" {
  expect gaussian_points([]) is none
  expect gaussian_points([Step { alpha: 0.0, beta: 1.0 }, Step { alpha: F64.nan(), beta: 1.0 }])
    is none
}

test "two nodes that are equal but for rounding still have their weight between them" {
  points = points_of([
    Step { alpha: -2.0 / 7.0, beta: 1.0 },
    Step { alpha: -5.0 / 7.0, beta: 10.0 / 49.0 },
    Step { alpha: -1.0, beta: 1.6e-33 },
  ])

  expect points[..2].all(point => point.at.is_near(-1.0, 1e-15))
  expect moment(points[..2], 0).is_near(2.0 / 7.0, 1e-15)
}

test "a node that's barely joined to the rest still gets its weight" {
  points = points_of([Step { alpha: 0.0, beta: 1.0 }, Step { alpha: 1.0, beta: 1e-100 }])
  expect (points[1].weight / 1e-100).is_near(1.0, 1e-14)
}
