// Formulas that turn negative, infinite, NaN or to noise, and when that's forgiven.

import math { pi }
import quadrature { Options, from_density }
import ./checks { expect_exact }
import ./fixtures { Detail, infinity }

test "a sound formula may break down very close to an edge" {
  // In turn, these become infinite, NaN and negative.
  bose = from_density(x => x.sqrt() / (x.exp() - 1.0), 0.0, infinity, 3)
  expect bose.total_weight.is_near(1.5.gamma() * 2.612375348685488, 1e-9)
  inverse_gamma = from_density(x => x.pow(-11.0) * (-1.0 / x).exp(), 0.0, infinity, 3)
  expect_exact(inverse_gamma, 3, k => (10.0 - k).gamma() / 10.0.gamma())
  parabola = from_density(x => 0.01 - (x - 0.1).powi(2), 0.0, 0.2, 3)
  expect_exact(parabola, 3, k => 6.0 * 0.2.pow(k) / (k + 2.0) / (k + 3.0))
}

test "a sound formula may break down beside an edge in any units" {
  unit = each(1e-3, 1e-12, 1e-30)
  bose = from_density(x => (x / unit).sqrt() / ((x / unit).exp() - 1.0), 0.0, 50.0 * unit, 3)
  expect (bose.total_weight / unit).is_near(1.5.gamma() * 2.612375348685488, 1e-9)
  planck = from_density(x => (x / unit).powi(3) / ((x / unit).exp() - 1.0), 0.0, infinity, 3)
  expect (planck.total_weight / unit).is_near(pi.powi(4) / 15.0, 1e-9)
}

test "a pole's formula may underflow where it still has weight" {
  // This is NaN below 1e-162, which is where 2% of the weight is.
  rule = from_density(x => x.pow(-0.99) * (x * x / (x * x)), 0.0, 1.0, 3)
  expect_exact(rule, 3, k => 0.01 / (k + 0.01))
}

test "a pole's formula may turn to noise where it still has weight" {
  power = each(-1.5, -1.7)
  noisy = from_density(x => (x.exp() - 1.0 - 0.5 * x) * x.pow(power), 0.0, 1.0, 3)
  exact = from_density(x => (x.expm1() - 0.5 * x) * x.pow(power), 0.0, 1.0, 3)
  expect (noisy.total_weight / exact.total_weight).is_near(1.0, 1e-9)
}

test "picosecond lifetimes are refused if they're negative or not finite" {
  (bad, high) = (each(-1.0, infinity, F64.nan()), each(1.0, infinity))
  (start, end) = each((1e-12, 4e-12), (1e-11, 2e-10), (0.0, 1e-19))

  // Half of the lifetimes may be milliseconds.
  slow = each(0.0, 1e-9)
  _ = from_density(x => {
    if start <= x <= end { bad } else { (-x / 1e-12).exp() + slow * (-x / 1e-3).exp() }
  }, 0.0, high, 3) catch :bad_density(x) {
    expect start <= x <= end
    return
  }

  panic("it wasn't refused")
}

test "a pole is refused if it's negative where it has weight" {
  expect from_density(
    x => if 1e-20 < x < 4e-20 { -1.0 } else { x.pow(-0.9) },
    0.0,
    1.0,
    3,
  ) fails :bad_density(_)
}

test "negative weight beside an edge is refused, unless it's only rounding" {
  detail = each(Detail.spike, Detail.bump, Detail.box)
  expect from_density(x => 1.0 - detail.at(x, 1e-12), 0.0, 1.0, 3) fails :bad_density(_)

  // The parabola is -2e-18 for any x below 7e-18, and is too noisy for 1e-9 at the last power.
  (power, tolerance) = each((0.5, 1e-9), (1.0, 1e-9), (1.2, 1e-9), (1.5, 1e-6))
  rule =
    from_density(x => (0.01 - (x - 0.1).powi(2)) / x.pow(power), 0.0, 0.2, 3, Options { tolerance })
  expect (rule.mean(x => x) / (0.2 * (2.0 - power) / (4.0 - power))).is_near(1.0, tolerance)
}

test "one bad answer is enough to refuse a density, unless it's right beside an edge" {
  (low, high) = each((1.0, 2.0), (1.0, F64.infinity()))
  var calls = 0
  _ = from_density(x => {
    calls += Int(low + 2e-10 < x < high - 2e-10)
    (-x).exp()
  }, low, high, 2)

  bad = each(-1e-300, F64.infinity())
  for step in 0..=20 {
    var left = 1 + (calls - 1) * step / 20
    expect from_density(x => {
      if not (low + 2e-10 < x < high - 2e-10) { return (-x).exp() }
      left -= 1
      if left == 0 { bad } else { (-x).exp() }
    }, low, high, 2) fails :bad_density(_)
  }
}

test "one bad answer right beside an edge is enough, if that's where the weight is" {
  (life, high) = (each(1e-12, 1e-30), each(1.0, F64.infinity()))

  // A ten-millionth of the weight is closer than `near`.
  (near, far) = (1e-7 * life, 2e-10)
  var calls = 0
  _ = from_density(x => {
    calls += Int(near < x < far)
    (-x / life).exp()
  }, 0.0, high, 2)

  // The first calls are the probes, which is where a bad answer is easiest to overlook.
  bad = each(-1e-300, F64.infinity())
  for call in List.filled_by(12, k => 1 + 3 * k) + List.filled_by(8, k => calls * (k + 1) / 8) {
    var left = call
    expect from_density(x => {
      if not (near < x < far) { return (-x / life).exp() }
      left -= 1
      if left == 0 { bad } else { (-x / life).exp() }
    }, 0.0, high, 2) fails :bad_density(_)
  }
}
