import quadrature { Ends, Options, from_sample, from_weighted_sample }
import random
import ./checks { expect_interlacing, expect_moments, expect_near, expect_well_formed }
import ./fixtures { Shape, coarse, draw, ones }

test "a die's two-node rule is its mean, give or take its standard deviation" {
  rule = from_sample([6.0, 1.0, 2.0, 5.0, 4.0, 3.0], 2)
  deviation = (35.0 / 12.0).sqrt()
  expect_near(rule.nodes, [3.5 - deviation, 3.5 + deviation], 1e-14)
  expect_near(rule.weights, [0.5, 0.5], 1e-14)
  expect (rule.degree, rule.outcome, rule.low, rule.high) == (3, :as_requested, 1.0, 6.0)
  expect rule.mean(x => x * x * x).is_near(441.0 / 6.0, 1e-12)
  expect rule.integral(x => x * x * x).is_near(441.0, 1e-12)
}

test "a sample of any shape gets the rule that was asked for" (seed: u8) {
  values = draw(each(Shape.all), 200, seed)
  var rng = random.new(seed)
  weights = values.map(_ => rng.float())
  count = [1, 2, 3, 8, 15][seed % 5]
  rule = from_weighted_sample(values, weights, count)
  expect (rule.nodes.size, rule.degree, rule.outcome) == (count, 2 * count - 1, :as_requested)
  expect_well_formed(rule, values.min() else 0.0, values.max() else 0.0)
  expect_moments(rule, values, weights, 0.0, 1e-9)
  expect_interlacing(rule, values, weights)
}

test "a sample with few distinct values is its own rule" {
  values = [2.0, 7.0, 2.0, -1.0, 5.0]
  rule = from_weighted_sample(values, [1.0, 4.0, 1.0, 2.0, 0.0], each(3, 4, Int.max_value()))
  expect rule.nodes == [-1.0, 2.0, 7.0] and rule.weights == [0.25, 0.25, 0.5]
  expect (rule.degree, rule.outcome) == (5, :whole_sample)
  expect from_sample([4.0, 4.0], 3).nodes == [4.0]
}

// With so few values and weights, repeats and zeros are common.
type Digit = Int where 0 <= it <= 5

test "a whole sample gives each value its share of the weight" (pairs: List<(Digit, Digit)>) {
  (values, weights) = (pairs.map(pair => F64(pair.0)), pairs.map(pair => F64(pair.1)))
  if weights.sum() == 0.0 {
    expect from_weighted_sample(values, weights, 6) fails :no_weight
    return
  }

  var nodes = List<F64>(), shares = List<F64>()
  for value in 0..=5 {
    weight = pairs.sum(((x, w)) => if x == value { F64(w) } else { 0.0 })
    if weight == 0.0 { continue }
    nodes.push(F64(value))
    shares.push(weight / weights.sum())
  }

  rule = from_weighted_sample(values, weights, nodes.size)
  expect rule.outcome == :whole_sample and rule.nodes == nodes
  expect rule.total_weight.is_near(weights.sum(), 1e-12)
  expect_near(rule.weights, shares, 1e-15)
}

test "a value is only left out if its share of the weight underflows" {
  expect from_weighted_sample([1.0, 2.0], [1.0, 5e-324], 2).nodes == [1.0, 2.0]
  rule = from_weighted_sample([1.0, 2.0], [1e300, 1e-300], 2)
  expect rule.nodes == [1.0] and rule.high == 1.0
}

test "any finite numbers give a well-formed rule" (pairs: List<(F64, F64)>, extra: u8) {
  finite = pairs.filter(((x, w)) => x.is_finite() and w.is_finite())
  (values, weights) = (finite.map(pair => pair.0), finite.map(pair => pair.1.abs()))
  var distinct = finite.filter(pair => pair.1 != 0.0).map(pair => pair.0).sorted()
  distinct.dedup()
  options = Options { ends: each(Ends.all) }
  count = options.ends.fewest_nodes() + Int(extra) % 8
  if distinct.is_empty() {
    expect from_weighted_sample(values, weights, count, options) fails :no_weight
    return
  }

  rule = from_weighted_sample(values, weights, count, options)
  expect_well_formed(rule, distinct[0], distinct[distinct.size - 1])
  expect rule.nodes.size <= min(count, distinct.size)
}

test "the data's units don't matter" {
  values = draw(:normal, 200, 1)
  (scale, offset, tolerance) = each((1e-300, 0.0, 1e-13), (4e307, 0.0, 1e-13), (1.0, 1.7e9, 1e-6))
  rule = from_sample(values.map(x => x * scale + offset), 6)
  expect rule.outcome == :as_requested
  expect_near(rule.nodes.map(x => (x - offset) / scale), from_sample(values, 6).nodes, tolerance)
}

test "importance weights may span the whole range of an F64" {
  values = draw(:normal, 100, 1)
  weights = values.map(x => (-5000.0 * (x - 1.0).powi(2)).exp())
  rule = from_weighted_sample(values, weights, each(1, 2, 5, 10))
  expect rule.outcome == :as_requested
  expect_moments(rule, values, weights, 0.0, 1e-9)
}

test "weights whose total overflows still get their rule" {
  rule = from_weighted_sample([1.0, 2.0, 3.0], [1e308, 1e308, 1e308], 2)
  expect (rule.outcome, rule.total_weight) == (:as_requested, F64.infinity())
  expect_near(rule.nodes, [1.1835034, 2.8164966], 5e-8)
  expect_near(rule.weights, [0.5, 0.5], 1e-12)
}

test "when rounding breaks a rule, the largest that passes is returned and labeled" {
  rule = from_sample(coarse, 6)
  expect (rule.nodes.size, rule.degree, rule.outcome) == (2, 3, :limited_by_rounding)
  expect_moments(rule, coarse, ones(7), 1e16, 1e-9)
}

test "no size between the one returned and the one asked for would have passed" {
  values = draw(:skewed, 300, each(1, 2, 3))
  strict = Options { tolerance: 1e-14 }
  rule = from_sample(values, 30, strict)
  expect rule.outcome == :limited_by_rounding and rule.degree == 2 * rule.nodes.size - 1
  for count in rule.nodes.size..30 {
    smaller = from_sample(values, count, strict)
    expect smaller.nodes == rule.nodes
    expect (smaller.outcome == :as_requested) == (count == rule.nodes.size)
  }
}

test "a mean that no F64 is near gets degree 0" {
  rule = from_sample([1e16, 1e16 + 2.0], 1)
  expect (rule.nodes.size, rule.degree, rule.outcome) == (1, 0, :limited_by_rounding)
}

test "a request that makes no sense is refused" {
  expect from_sample([1.0], each(0, -1, Int.min_value())) fails :too_few_nodes
  tolerance = each(0.0, -1.0, 1.0, F64.nan())
  expect from_sample([1.0], 1, Options { tolerance }) fails :bad_tolerance
  expect from_sample([], 1) fails :no_weight
  expect from_sample([1.0, F64.nan()], 1) fails :bad_value(1)
  expect from_weighted_sample([1.0, 2.0], [1.0, -1.0], 1) fails :bad_weight(1)
}
