import math { pi }
import quadrature { Ends, Options, Outcome, from_density, sparse_grid }
import random
import ./checks { expect_bands_add_up, expect_near, expect_well_formed }
import ./fixtures { bell, infinity }

fn step(is_on: Bool) -> F64 { F64(Int(is_on)) }

test "a fixed end costs only its own band a degree" {
  rule = from_density(_ => 1.0, 0.0, 3.0, 4, Options { cuts: [1.0], ends: :both })
  expect_near(rule.nodes, [0.0, 2.0 / 3.0, 5.0 / 3.0, 3.0], 1e-13)
  expect_near(rule.weights, [1.0 / 12.0, 0.25, 0.5, 1.0 / 6.0], 1e-13)
  expect rule.degree == 2 and rule.total_weight.is_near(3.0, 1e-13)

  three = from_density(_ => 1.0, 0.0, 3.0, 6, Options { cuts: [1.0, 2.0], ends: :high })
  expect three.bands.map(band => band.degree) == [3, 3, 2]
}

test "a band with no weight is left out, unless it has a fixed end" {
  options = Options { cuts: [1.0] }
  rule = from_density(x => step(x >= 2.0), 0.0, 3.0, 4, options)
  expect rule.bands.map(band => (band.low, band.high, band.share, band.count))
    == [(1.0, 3.0, 1.0, 4)]
  expect (rule.degree, rule.low) == (7, 0.0)

  (low, high) = each((Ends.low, Ends.high), (Ends.both, Ends.both))
  expect from_density(x => step(x >= 2.0), 0.0, 3.0, 4, Options {
    ..options,
    ends: low,
  }) fails :empty_end

  expect from_density(x => step(x <= 1.0), 0.0, 3.0, 4, Options {
    ..options,
    ends: high,
  }) fails :empty_end
}

fn wind(x: F64) -> F64 { x * (-(x / 8.0).powi(2)).exp() }

fn turbine(x: F64) -> F64 {
  if x < 3.0 or x > 25.0 { 0.0 } else { min((x.powi(3) - 27.0) / 1701.0, 1.0) }
}

test "a turbine's thresholds are averaged exactly" {
  rule = from_density(wind, 0.0, infinity, 8, Options { cuts: [3.0, 12.0, 25.0] })
  expect rule.bands.map(band => band.count) == [2, 2, 2, 2] and rule.degree == 3
  expect rule.mean(turbine).is_near(0.30053082, 5e-9)
  expect from_density(wind, 0.0, infinity, 8).mean(turbine).is_near(0.29200, 5e-6)
}

test "a rare band is as accurate as a common one" {
  rule = from_density(bell, -infinity, infinity, 6, Options { cuts: [6.0] })
  expect (rule.degree, rule.outcome) == (5, :as_requested)
  expect_near(rule.nodes[3..], [6.063647, 6.344074, 6.906338], 5e-7)
  expect rule.mean(x => step(x > 6.0)).is_near(9.865876e-10, 5e-17)

  cut = each(6.0, 20.0, 36.0)
  far = from_density(bell, -infinity, infinity, 6, Options { cuts: [-cut] })
  expect (far.bands[0].share / ((cut / 2.0.sqrt()).erfc() / 2.0)).is_near(1.0, 1e-9)
}

test "a band that the density limits costs the others nothing" {
  rule = from_density(x => 1.0 / (x * x), 1.0, infinity, 9, Options { cuts: [2.0, 10.0] })
  expect_near(rule.bands.map(band => band.share), [0.5, 0.4, 0.1], 1e-10)
  expect rule.bands.map(band => (band.count, band.degree, band.outcome))
    == [(3, 5, :as_requested), (3, 5, :as_requested), (1, 0, :limited_by_density)]
  expect (rule.nodes.size, rule.degree, rule.outcome) == (7, 0, :limited_by_density)
  expect rule.mean(x => min(max(x - 2.0, 0.0), 8.0)).is_near(5.0.ln(), 1e-9)
}

test "each band has all of the splits" {
  options = Options { cuts: [1.0, 2.0, 3.0], max_splits: 40 }
  rule = from_density(x => (x + 0.7).floor(), 0.0, 4.0, 8, options)
  expect rule.outcome == :as_requested and rule.total_weight.is_near(8.8, 1e-9)
}

test "a band whose weights would underflow is limited, and the density takes the blame first" {
  (power, outcome) = each((100, Outcome.limited_by_rounding), (2, Outcome.limited_by_density))
  rule = from_density(
    x => {
      if x < 0.0 { 1e150 * (1.0 - x).powi(-power) } else { 1e-157 * (-x).exp() }
    },
    -infinity,
    infinity,
    30,
    Options { cuts: [0.0] },
  )

  expect rule.bands[1].outcome == :limited_by_rounding and rule.outcome == outcome
  expect_well_formed(rule, -infinity, infinity)
  for k in 0..=rule.bands[1].degree {
    found = rule.mean(x => if x > 0.0 { x.powi(k) } else { 0.0 }) / rule.bands[1].share
    expect (found / F64(k + 1).gamma()).is_near(1.0, 1e-9)
  }
}

test "a band whose share underflows has no weight" {
  rule =
    from_density(bell, -infinity, infinity, 3, Options { cuts: [each(37.8, 38.0, 38.3, 50.0)] })
  expect_near(rule.nodes, [-(3.0.sqrt()), 0.0, 3.0.sqrt()], 1e-10)
}

test "a cut density that makes no sense is refused" {
  options = Options { cuts: [1.0, 2.0] }
  expect from_density(x => step(x > 1.0), 0.0, 3.0, each(0, 1), options) fails :too_few_for_bands(2)
  expect from_density(_ => 0.0, 0.0, 3.0, 4, options) fails :no_weight
  expect from_density(x => 2.0 - x, 0.0, 3.0, 4, options) fails :bad_density(_)
  expect from_density(
    x => step(x > 1.0) - step(x < 1e-12),
    0.0,
    3.0,
    4,
    options,
  ) fails :bad_density(_)
  expect from_density(x => 1.0 / x, 0.0, 3.0, 4, options) fails :not_integrable
  expect from_density(_ => 1e308, 0.0, 3.0, 4, options) fails :not_integrable
  expect from_density(_ => 1.0, 0.0, 3.0, 4, Options { cuts: [1.0, F64.nan()] }) fails :bad_cut(1)
}

test "cuts outside a density's range, or at its ends, make no band" {
  ends = each(Ends.all)
  options = Options { ends, cuts: [9.0, -infinity, 1.0, 2.0, infinity] }
  expect from_density(x => x, 1.0, 2.0, 3, options)
    == from_density(x => x, 1.0, 2.0, 3, Options { ends })
}

test "a density may be infinite at a cut, and at a break inside a band" {
  options = Options { cuts: [1.0], breaks: [2.0] }
  rule = from_density(x => [1.0, 2.0].sum(pole => (x - pole).abs().pow(-0.5)), 0.0, 3.0, 6, options)
  expect rule.outcome == :as_requested and rule.total_weight.is_near(4.0 + 32.0.sqrt(), 1e-9)
}

test "a sound formula may break down beside an edge, in a band with or without weight" {
  options = Options { cuts: [1e-3, 0.5] }
  inverse_gamma = from_density(x => x.pow(-11.0) * (-1.0 / x).exp(), 0.0, infinity, 4, options)
  expect inverse_gamma.bands.size == 2 and inverse_gamma.mean(x => x).is_near(1.0 / 9.0, 1e-10)
  bose = from_density(x => x.sqrt() / (x.exp() - 1.0), 0.0, infinity, 6, Options { cuts: [0.5] })
  expect bose.total_weight.is_near(pi.sqrt() / 2.0 * 2.612375348685488, 1e-9)
}

test "no node is rounded onto a cut" {
  (cut, gap) = (each(0.3, -1.0, 1.0), each(1..=6))
  options = Options { cuts: [cut, F64.from_ordered_bits(cut.ordered_bits() + u64(gap))] }
  if gap == 1 {
    expect from_density(_ => 1.0, -2.0, 2.0, 9, options) fails :nothing_verified
    return
  }

  rule = from_density(_ => 1.0, -2.0, 2.0, 9, options)
  expect rule.bands.size == 3 and not rule.nodes.any(node => options.cuts.has(node))
  expect_well_formed(rule, -2.0, 2.0)
  expect_bands_add_up(rule)
}

test "each band of a density has its own degree" (seed: u8) {
  var rng = random.new(seed)
  (order, ends) = ([0.3, 1.0, 2.5, 20.0][seed % 4], Ends.all[seed / 4 % 4])
  cuts = List.filled_by(1 + rng.below(3), _ => rng.float().powi(2))
  count = cuts.size + 1 + rng.below(12)
  rule = from_density(x => x.pow(order - 1.0), 0.0, 1.0, count, Options { cuts, ends })
  expect (rule.bands.size, rule.nodes.size, rule.outcome) == (cuts.size + 1, count, :as_requested)
  expect_well_formed(rule, 0.0, 1.0)
  expect_bands_add_up(rule)
  for band in rule.bands {
    for k in 0..=band.degree {
      power = order + F64(k)
      wanted = order * (band.high.pow(power) - band.low.pow(power)) / power
      expect (rule.mean(x => step(band.low <= x <= band.high) * x.powi(k)) / wanted).is_near(
        1.0,
        1e-9,
      )
    }
  }
}

test "a grid keeps one input's cut, and stays sparse" {
  cut = from_density(_ => 1.0, 0.0, 3.0, 6, Options { cuts: [1.0] })
  rules = [cut] + List.filled(9, from_density(bell, -infinity, infinity, 3))
  grid = sparse_grid(rules, 5)
  expect grid.points.size == 2 * 221
  expect grid.mean(x => max(x[0] - 1.0, 0.0) * (x[1] * x[2]).powi(2)).is_near(2.0 / 3.0, 1e-9)
  expect grid.mean(x => step(x[0] < 1.0) * x[1].powi(4)).is_near(1.0, 1e-9)

  means = sparse_grid(rules, 1)
  expect_near(means.points.map(x => x[0]) + means.weights, [0.5, 2.0, 1.0 / 3.0, 2.0 / 3.0], 1e-12)
  expect sparse_grid(rules, 6) fails :rule_too_small(0)
}

test "a cut may be far out, where a formula has died out and then overflowed" {
  far = each(800.0, 1e200, F64.max_value())
  options = Options { cuts: [-far, -far / 2.0, 0.0, far] }
  rule = from_density(
    x => x.powi(2) * (-x).exp() / (1.0 + (-x).exp()).powi(2),
    -infinity,
    infinity,
    4,
    options,
  )
  expect rule.bands.map(band => (band.low, band.high, band.count))
    == [(-far / 2.0, 0.0, 2), (0.0, far, 2)]
  expect rule.outcome == :as_requested and rule.total_weight.is_near(pi * pi / 3.0, 1e-9)
}

test "a cut beyond an overflow doesn't hide a heavy tail" {
  // The denominator overflows at about 650,000, and the third moment depends on what's beyond.
  (side, cut) = (each(1.0, -1.0), each(6.6e5, 1e6, 1e9))
  (low, high) = if side > 0.0 { (0.0, infinity) } else { (-infinity, 0.0) }
  options = Options { cuts: [side * cut] }
  rule = from_density(x => x.abs().powi(49) / (1.0 + x.abs()).powi(53), low, high, 5, options)
  expect rule.outcome == :limited_by_density and rule.degree < 3
}

test "weight beyond a gap gets its own band" {
  across = from_density(x => bell(x) + bell(x - 500.0), -infinity, infinity, 2, Options {
    cuts: [200.0, 300.0, 900.0],
  })

  expect_near(across.nodes + across.weights, [0.0, 500.0, 0.5, 0.5], 1e-9)

  // Only the cut shows where this peak is.
  peak = each(1e8, -1e8)
  halved =
    from_density(x => bell(x) + bell(x - peak), -infinity, infinity, 2, Options { cuts: [peak] })
  expect halved.mean(x => step(x.abs() > 1e8)).is_near(0.25, 1e-8)
}

test "a cut in a gap divides the weight at any scale" {
  unit = each(1e-30, 1e-12, 4e-10, 1.0, -1e-12, -1e9)
  rule = from_density(
    x => step(0.0 < x / unit < 1.0 or 2.0 < x / unit < 5.0),
    -infinity,
    infinity,
    2,
    Options { cuts: [1.5 * unit] },
  )
  expect rule.mean(x => step(x / unit > 1.5)).is_near(0.75, 1e-9)
}
