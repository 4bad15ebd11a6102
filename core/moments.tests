import ./jacobi { gaussian_points, legendre_steps }

fn legendre(count: Size) -> List<Point> {
  gaussian_points(legendre_steps(count)) else panic("no convergence")
}

fn even_target(degree: Size) -> Target {
  Target.new(legendre(200), Frame.new(0.0, 0.5, 1.0), degree, 1e-9)
}

test "moments are the sums that their names say, over more than one batch" {
  points = List.filled_by(1100, k => Point { at: F64(k) / 1099.0, weight: F64(k % 3) / 1100.0 })
  for degree, moment in moments_of(points, Frame.new(0.0, 0.25, 1.0), 6) {
    powers = points.map(point => point.weight * ((point.at - 0.25) / 0.75).powi(degree))
    waves = points.map(point => point.weight * (F64(degree) * (2.0 * point.at - 1.0).acos()).cos())
    expect moment.power.is_near(powers.sum(), 1e-13)
    expect moment.magnitude.is_near(powers.sum(power => power.abs()), 1e-13)
    expect moment.chebyshev.is_near(waves.sum(), 1e-13)
  }
}

test "a Gaussian rule passes at its own degree, and not at the next" {
  // With 50 nodes, the next power is right to 1e-29, so only Chebyshev's polynomial can tell.
  count = each(1, 4, 50)
  target = even_target(2 * count)
  expect target.is_met(legendre(count), 2 * count - 1)
  expect not target.is_met(legendre(count), 2 * count)
}

test "a rule that leaves out a light tail doesn't pass" {
  bulk = [Point { at: -1.0, weight: 0.5 }, Point { at: 1.0, weight: 0.5 }]
  points = [bulk[0], bulk[1], Point { at: 1e6, weight: 1e-18 }]
  target = Target.new(points, Frame.new(-1.0, -1.0, 1e6), 2, 1e-9)
  expect target.is_met(bulk, 1) and not target.is_met(bulk, 2)
}

test "a node or a weight that's slightly off, or is NaN, doesn't pass" {
  var points = legendre(4)
  error = each(1e-8, F64.nan())
  if each(true, false) { points[0].at += error } else { points[0].weight += error }
  expect not even_target(7).is_met(points, 7)
}

test "nothing passes at a degree that wasn't measured" {
  expect not even_target(3).is_met(legendre(4), 4)
}

test "a moment may be off by the tolerance and by its nodes' rounding, and no more" {
  // The data is `center` ± 1, so each magnitude is 1, and Chebyshev's polynomial is at its
  // steepest. Rounding counts for at most a millionth.
  (center, rounding) = each((0.0, 0.0), (1e9, 2.22e-7), (-1e9, 2.22e-7), (1e13, 1e-6))
  points = [Point { at: center - 1.0, weight: 0.5 }, Point { at: center + 1.0, weight: 0.5 }]
  (tolerance, degree) = (each(1e-12, 1e-4), each(0, 1, 5))
  target = Target.new(points, Frame.new(center - 1.0, center, center + 1.0), 5, tolerance)
  for share in [-1.1, -0.9, 0.9, 1.1] {
    power = share * (tolerance + F64(degree) * rounding)
    chebyshev = share * (tolerance + 2.0 * F64(degree * degree) * rounding)
    for error in [Moment { power }, Moment { chebyshev }] {
      expect (target.misfit(degree, error, Moment {}) <= 1.0) == (share.abs() < 1.0)
    }
  }
}

test "in mid-range, rounding is only forgiven at the slope that Chebyshev's polynomial has there" {
  target =
    Target.new([Point { at: 1e9, weight: 1.0 }], Frame.new(1e9 - 1.0, 1e9, 1e9 + 1.0), 5, 1e-9)
  expect forgiven_rounding(target.moments, target.frame, 5).chebyshev
    .is_near(2.0 * 5.0 * 2.22e-7, 1e-9)
}

test "a moment that has underflowed matches nothing, not even itself" {
  points = [Point { at: 0.0, weight: 1.0 }, Point { at: 1.0, weight: 1e-310 }]
  target = Target.new(points, Frame.new(0.0, 0.0, 1.0), 1, 1e-9)
  expect target.is_met(points, 0) and not target.is_met(points, 1)
}
