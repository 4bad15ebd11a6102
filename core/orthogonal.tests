import ./jacobi { gaussian_points }

test "evenly spaced points give Gram's polynomials, up to the last of them" {
  count = each(1, 10, 101, 500)
  steps = recurrence(List.filled_by(101, k => Point { at: F64(k - 50), weight: 1.0 }), count)
  expect steps.size == min(count, 101)
  expect steps[0].beta == 101.0
  for k, step in steps {
    square = F64(k * k)
    expect step.alpha.is_near(0.0, 1e-11)
    expect k == 0 or step.beta.is_near(square * (10201.0 - square) / (16.0 * square - 4.0), 1e-10)
  }
}

test "an outlier gets one node, and no copy of it" {
  var points = List.filled_by(200, k => Point { at: F64(k - 100) / 100.0, weight: 1.0 })
  points.push(Point { at: 1000.0, weight: 1.0 })
  rule = gaussian_points(recurrence(points, 30)) else panic("no convergence")
  expect rule.count(point => point.at > 1.0) == 1
  expect rule[29].at.is_near(1000.0, 1e-10) and rule[29].weight.is_near(1.0, 1e-12)
}
