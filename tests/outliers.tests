// Values so far from the rest that no moment of the whole sample shows where the other nodes are.

import quadrature { Ends, Options, Rule, from_density, from_sample, from_weighted_sample }
import random
import ./checks { expect_moments, expect_near, weighted_mean }
import ./fixtures { Shape, draw, one_to_twenty, ones }

test "one huge value doesn't move the other nodes" {
  huge = each(1e12, 1e18, 1e20, 9.97e36)
  two = from_sample(one_to_twenty + [huge], 2)
  expect two.outcome == :as_requested
  expect_near([two.nodes[0], two.nodes[1] / huge], [10.5, 1.0], 1e-3)
  expect_near(two.weights, [20.0 / 21.0, 1.0 / 21.0], 1e-9)

  five = from_sample(one_to_twenty + [huge], 5)
  expect five.outcome == :as_requested and (five.nodes[4] / huge).is_near(1.0, 1e-9)
  expect_near(five.nodes[..4], [1.933, 7.126, 13.874, 19.067], 1e-3)
}

test "a far outlier doesn't drown the other nodes in rounding" {
  bulk = draw(:normal, 1000, 1)
  values = bulk + [each(1e16, 1e17, -1e20, 9.97e36, 1e200)]
  rule = from_sample(values, 5)
  expect rule.outcome == :as_requested
  expect_moments(rule, values, ones(1001), 0.0, 1e-9)
  expect_near(rule.nodes.filter(x => x.abs() < 10.0), from_sample(bulk, 4).nodes, 1e-9)
}

test "a long tail is no reason to limit a rule" {
  rule = from_sample(List.filled_by(1001, k => (F64(k) / 50.0).exp()), 10)
  expect (rule.nodes.size, rule.outcome) == (10, :as_requested)
  expect rule.nodes[0].is_near(330696.42, 0.005) and rule.nodes[9].is_near(481956220.0, 5.0)
}

test "a huge value takes a node of its own band, and moves no other" {
  rule = from_sample(one_to_twenty + [1e20], 4, Options { cuts: [10.5] })
  expect (rule.degree, rule.outcome) == (3, :as_requested)
  expect_near(rule.nodes[..3] + [rule.nodes[3] / 1e20], [2.6277187, 8.3722813, 15.5, 1.0], 5e-8)
  expect_near(rule.weights, [5.0 / 21.0, 5.0 / 21.0, 10.0 / 21.0, 1.0 / 21.0], 1e-12)
}

test "two huge values each take a node, and leave the third at the mean of the rest" {
  rule = from_sample(one_to_twenty + [1e20, 2e20], 3)
  expect rule.outcome == :as_requested
  expect_near([rule.nodes[0], rule.nodes[1] / 1e20, rule.nodes[2] / 1e20], [10.5, 1.0, 2.0], 5e-8)
  expect_near(rule.weights, [20.0 / 22.0, 1.0 / 22.0, 1.0 / 22.0], 1e-12)
}

test "with too few nodes for its huge values, the Gaussian rule has none near the rest" {
  rule = from_sample(one_to_twenty + [1e20, 2e20], 2)
  expect rule.outcome == :as_requested
  expect_near([rule.nodes[0] / 1e18, rule.nodes[1] / 1e20], [1.099569, 1.800885], 5e-7)
  expect_near(rule.weights, [0.929958, 0.070042], 5e-7)
}

// The nodes among the bulk have to be a rule for the bulk itself, on its own scale.
fn expect_rule_of_bulk(rule: Rule, bulk: [F64], share: F64, degree: Int) {
  (low, high) = (bulk.min() else panic("no values"), bulk.max() else panic("no values"))
  for k in 0..=degree {
    wanted = weighted_mean(bulk, ones(bulk.size), x => ((x - low) / (high - low)).powi(k))
    found = rule.mean(x => if low <= x <= high { ((x - low) / (high - low)).powi(k) } else { 0.0 })
    expect (found / share).is_near(wanted, 1e-5)
  }
}

test "the rest of a sample keeps its weight and its shape beside huge values" (seed: u8) {
  var rng = random.new(seed)
  (unit, offset) = each((1.0, 0.0), (1e-40, 0.0), (1e3, 1.7e9))
  bulk = draw([Shape.normal, :skewed, :dice][seed % 3], 50, seed).map(x => offset + unit * x)
  huge = unit * [1.0, -1.0][rng.below(2)] * 10.0.pow(10.0 + 30.0 * rng.float())
  outliers = copy [huge, -1e17 * huge].first_items(1 + rng.below(2))

  // They may be rare, or be most of the sample.
  weight = each(1e-6, 1.0, 200.0)
  (ends, count) = (Ends.all[rng.below(4)], outliers.size + 2 + rng.below(4))
  for size in [outliers.size + 1, count] {
    rule = from_weighted_sample(
      bulk + outliers,
      ones(50) + outliers.map(_ => weight),
      size,
      Options { ends },
    )

    // Fixing an end among the bulk can divide by rounding error, and then the rule is limited.
    expect rule.outcome == :as_requested or ends is not :neither
    in_bulk = rule.nodes.size - outliers.size
    if in_bulk < 1 { continue }

    fixed =
      Int(ends.fixes_low and bulk.has(rule.low)) + Int(ends.fixes_high and bulk.has(rule.high))
    share = 50.0 / (50.0 + weight * F64(outliers.size))
    expect_rule_of_bulk(rule, bulk, share, 2 * in_bulk - 1 - fixed)
  }
}

test "a density's weight stays in place beside a peak that's far larger in scale" {
  unit = each(1e-18, 1e-24)
  rule = from_density(
    x => if x < unit { 1.0 / unit } else if x > 0.99 { 100.0 } else { 0.0 },
    0.0,
    1.0,
    10,
  )

  expect rule.outcome == :as_requested
  expect rule.mean(x => if x < unit { x / unit } else { 0.0 }).is_near(0.25, 1e-5)
}
