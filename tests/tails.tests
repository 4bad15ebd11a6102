import math { tau }
import quadrature { Options, from_density }
import ./checks { expect_exact, expect_near, expect_well_formed }
import ./fixtures { bell, infinity }

test "a normal density gives the Gauss-Hermite rule, wherever it lies" {
  (mean, deviation) = each((0.0, 1.0), (-1000.0, 1.0), (3e-20, 1e-20), (0.0, 1e100))
  rule = from_density(x => bell((x - mean) / deviation), -infinity, infinity, 3)
  expect_near(rule.nodes.map(x => (x - mean) / deviation), [-(3.0.sqrt()), 0.0, 3.0.sqrt()], 1e-10)
  expect_near(rule.weights, [1.0 / 6.0, 2.0 / 3.0, 1.0 / 6.0], 1e-10)
  expect (rule.total_weight / deviation).is_near(tau.sqrt(), 1e-10)
}

test "gamma densities get their moments" {
  shape = each(0.05, 1.0, 4.0, 40.0)
  options = Options { ends: each(:neither, :low) }
  rule = from_density(x => x.pow(shape - 1.0) * (-x).exp(), 0.0, infinity, 20, options)
  expect_exact(rule, 20, k => (shape + k).gamma() / shape.gamma())
}

test "a lognormal density gets moments that lie far out in its tail" {
  expect_exact(from_density(x => bell(x.ln()) / x, 0.0, infinity, 8), 8, k => (k * k / 2.0).exp())
}

test "the degree is still true when a tail's moments outrun an F64" {
  rule = from_density(x => bell(x.ln()) / x, 0.0, infinity, 40)
  expect rule.outcome == :limited_by_density and rule.nodes.size >= 12
  for k in 0..=rule.degree {
    var ratio = 0.0
    for i, x in rule.nodes {
      ratio += (rule.weights[i].ln() + F64(k) * x.ln() - F64(k * k) / 2.0).exp()
    }

    expect ratio.is_near(1.0, 1e-9)
  }
}

test "a range may start near the largest F64" {
  rule = from_density(x => (-x / 1e301).exp(), 1e301, infinity, 1)
  expect (rule.nodes[0] / 2e301).is_near(1.0, 1e-9)
}

test "weight on one side of an edge doesn't end the search on the other" {
  for power in 10..60 {
    scale = 0.3.powi(power)
    rule = from_density(x => bell(x / scale - 3.0), -infinity, infinity, 1)
    expect (rule.nodes[0] / scale).is_near(3.0, 1e-9)
  }

  (low, high) = each((-1e30, 1e-12), (-5.623090708034296e92, 4.0098383366235804e-216))
  rule = from_density(x => (-x.abs()).exp(), low, high, 3, Options { ends: each(:neither, :both) })
  expect rule.total_weight.is_near(1.0, 1e-9) and rule.mean(x => x).is_near(-1.0, 1e-9)
}

test "a range with no F64 inside it has no rule with fixed ends" {
  options = Options { ends: :both }
  expect from_density(_ => 1.0, 1e-9, 1e-9.nextafter(1.0), 3, options) fails :nothing_verified
}

test "any range is refused or gives a well-formed rule" (low: F64, high: F64, seam: F64) {
  options = Options { ends: each(:neither, :both), breaks: [seam], max_splits: 2000 }
  rule = from_density(x => (-x.abs()).exp(), low, high, 3, options) catch problem {
    // In a range of a few F64s, all the weight can be rounded onto the fixed ends.
    is_sliver = low < high and high.ordered_bits() - low.ordered_bits() <= 4
    expect problem is :bad_range | :infinite_end | :bad_break(0) | :no_weight | :not_integrable
      or (problem is :nothing_verified and is_sliver)
    return
  }

  expect_well_formed(rule, low, high)
  integral_to = [low, high].map(x => (-x.abs()).expm1().copysign(x))
  expect rule.total_weight.is_near(integral_to[1] - integral_to[0], 1e-9)
}

test "a second peak is found across a gap where the density is 0" {
  rule = from_density(x => bell(x) + bell(x - 500.0), -infinity, infinity, 2)
  expect rule.mean(x => x).is_near(250.0, 1e-7)
}

test "a break shows where a narrow peak is" {
  expect from_density(x => bell(x - 1e8), -infinity, infinity, 2) fails :no_weight
  rule = from_density(x => bell(x - 1e8), -infinity, infinity, 2, Options { breaks: [1e8] })
  expect_near(rule.nodes, [1e8 - 1.0, 1e8 + 1.0], 1e-7)
}

test "a density may end before its range does" {
  rule = from_density(x => if 2.0 < x < 5.0 { 1.0 } else { 0.0 }, -infinity, infinity, 6)
  expect_exact(rule, 6, k => (5.0.pow(k + 1.0) - 2.0.pow(k + 1.0)) / (k + 1.0) / 3.0)
}

test "a formula may overflow after it has died out" {
  logistic = from_density(x => (-x).exp() / (1.0 + (-x).exp()).powi(2), -infinity, infinity, 2)
  expect logistic.mean(x => x * x).is_near(tau * tau / 12.0, 1e-9)
}

test "a rule never claims a moment that's infinite" {
  // Student's t has the moments below its degrees of freedom.
  (freedom, size, degree) = each((1.0, 1, 0), (2.0, 1, 1), (3.0, 1, 1), (5.0, 2, 3), (6.0, 3, 5))
  rule =
    from_density(x => (1.0 + x * x / freedom).pow(-(freedom + 1.0) / 2.0), -infinity, infinity, 5)
  expect (rule.nodes.size, rule.degree, rule.outcome) == (size, degree, :limited_by_density)
  expect degree < 2 or rule.mean(x => x * x).is_near(freedom / (freedom - 2.0), 1e-9)
}

test "a tail that ends by overflow isn't taken for a cutoff" {
  rule = from_density(x => x.powi(7) / (1.0 + x.powi(10)), 0.0, infinity, 3)
  expect (rule.degree, rule.outcome) == (1, :limited_by_density)
}

test "an infinite range has to make sense" {
  power = each(0, -1)
  expect from_density(x => (1.0 + x).powi(power), 0.0, infinity, 2) fails :not_integrable
  expect from_density(x => (1.0 - x * x).sqrt(), 0.0, infinity, 2) fails :bad_density(_)
  expect from_density(bell, infinity, infinity, 2) fails :bad_range
  expect from_density(bell, 0.0, infinity, 2, Options { ends: :high }) fails :infinite_end
  expect from_density(bell, -infinity, 0.0, 2, Options { ends: :both }) fails :infinite_end
}

test "a peak is found far beyond the rest, if it's a hundredth of its distance wide" {
  for power in 2..=11 {
    far = 1.37 * 10.0.powi(power)
    rule = from_density(
      x => if far < x < 1.0101 * far { 1.0 / far } else { (-x).exp() },
      0.0,
      infinity,
      1,
    )
    expect rule.total_weight.is_near(1.0101, 1e-9)
  }
}

test "a NaN only ends the range if it follows a 0" {
  cut = from_density(
    x => if x < 1.0 { 1.0 } else if x < 9.0 { 0.0 } else { F64.nan() },
    0.0,
    infinity,
    1,
  )
  expect_near(cut.nodes, [0.5], 1e-9)

  // This one is seen by the search toward infinity, and never again.
  var is_first = true
  expect from_density(
    x => if x > 1.0 and replace(edit is_first, false) { F64.nan() } else { bell(x) },
    0.0,
    infinity,
    1,
  ) fails :bad_density(_)
}

test "a heavy tail whose formula overflows early doesn't get moments that it lacks" {
  // Only the moments below degree 3 are finite. The denominator overflows at about 650,000.
  rule = from_density(x => x.powi(49) / (1.0 + x).powi(53), 0.0, infinity, 5)
  expect rule.outcome == :limited_by_density and rule.degree < 3
}

// Ways to write x^(a - 1) / (1 + x)^(a + b). Each drops to 0 at a different place.
type Formula = logarithms | quotient | product | root_of_squares | tiny

fn beta_prime(formula: Formula, a: F64, b: F64, x: F64) -> F64 {
  exact = ((a - 1.0) * x.ln() - (a + b) * x.log1p()).exp()
  match formula {
    :logarithms => exact
    :quotient => x.pow(a - 1.0) / (1.0 + x).pow(a + b)
    :product => x.pow(a - 1.0) * (1.0 + x).pow(-a - b)
    :root_of_squares => (x.pow(2.0 * a - 2.0) / (1.0 + x).pow(2.0 * (a + b))).sqrt()
    :tiny => 1e-295 * exact
  }
}

test "a heavy tail's degree is true, however its formula is written" (rise: u8, fall: u8) {
  (a, b) = (F64(rise % 150 + 1), F64(fall % 8 + 1))
  (formula, unit) = (each(Formula.all), each(1.0, -1e12))
  (low, high) = if unit > 0.0 { (0.0, infinity) } else { (-infinity, 0.0) }
  options = Options { tolerance: 1e-4, max_splits: 5000 }
  rule = from_density(
    x => beta_prime(formula, a, b, x / unit),
    low,
    high,
    5,
    options,
  ) catch problem {
    expect formula is not :logarithms
    expect problem is :not_integrable
      or (problem is :bad_density(x) and not beta_prime(formula, a, b, x / unit).is_finite())
    return
  }

  // Its moments are finite below degree b.
  expect rule.outcome == :limited_by_density and F64(rule.degree) < b
  expect formula is not :logarithms or F64(rule.degree + 2) >= b
  var wanted = 1.0
  for k in 1..=rule.degree {
    wanted *= (a + F64(k - 1)) / (b - F64(k))
    expect (rule.mean(x => (x / unit).powi(k)) / wanted).is_near(1.0, options.tolerance)
  }
}

test "a density that slopes down to 0 has ended, even if its formula overflows later" {
  power = each(0.1, 0.5, 1.0, 2.0)
  rules = [1.0, infinity].map(high => {
    from_density(x => max(0.0, 1.0 - x).pow(power) * x.exp(), 0.0, high, 4)
  })

  expect rules[1].outcome == :as_requested
  expect_near(rules[1].nodes, rules[0].nodes, 1e-9)
}

test "a cutoff that looks like an overflow needs a break" {
  expect from_density(cut_by_a_factor, 0.0, infinity, 2) fails :not_integrable
  rule = from_density(cut_by_a_factor, 0.0, infinity, 2, Options { breaks: [1.0] })
  expect rule.outcome == :as_requested and rule.total_weight.is_near(1.0.expm1(), 1e-9)
}

fn cut_by_a_factor(x: F64) -> F64 { F64(Int(x < 1.0)) * x.exp() }

test "a mean that barely converges is only claimed if enough of its tail was seen" {
  // About 1e-8 of this mean lies beyond where the density underflows.
  tolerance = each(1e-9, 3e-9, 1e-8, 1e-6)
  rule = from_density(x => x.pow(-2.05), 1.0, infinity, 1, Options { tolerance })
  expect rule.degree == Int(tolerance == 1e-6)
  expect rule.degree == 0 or (rule.nodes[0] / 21.0).is_near(1.0, tolerance)
}
