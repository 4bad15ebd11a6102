// What every rule has to satisfy, written from the spec and with none of the package's code.

import math
import quadrature { Outcome, Rule }

pub fn expect_well_formed(rule: Rule, low: F64, high: F64) {
  expect rule.nodes.size > 0 and rule.nodes.size == rule.weights.size
  expect rule.nodes.all(node => low <= node <= high)
  for k in 1..rule.nodes.size { expect rule.nodes[k - 1] < rule.nodes[k] }
  expect rule.weights.all(weight => weight > 0.0)
  expect rule.weights.sum().is_near(1.0, 1e-9)
}

pub fn expect_near(found: [F64], wanted: [F64], tolerance: F64) {
  expect found.size == wanted.size
  for k in 0..found.size { expect found[k].is_near(wanted[k], tolerance) }
}

pub fn weighted_mean(values: [F64], weights: [F64], model: fn(F64) -> F64) -> F64 {
  math.exact_dot(values.map(model), weights) / math.exact_sum(weights)
}

// Compares each power of the distance from `origin`, up to the degree that the rule reports.
pub fn expect_moments(rule: Rule, values: [F64], weights: [F64], origin: F64, tolerance: F64) {
  radius = values.map(x => (x - origin).abs()).max() else panic("no values")
  for k in 0..=rule.degree {
    wanted = weighted_mean(values, weights, x => ((x - origin) / radius).powi(k))
    size = weighted_mean(values, weights, x => ((x - origin) / radius).abs().powi(k))
    expect rule.mean(x => ((x - origin) / radius).powi(k)).is_near(wanted, tolerance * size)
  }
}

// Compares the rule with a formula for the mean of x^k, where x is never negative.
pub fn expect_exact(rule: Rule, count: Int, moment: fn(F64) -> F64) {
  expect (rule.nodes.size, rule.outcome) == (count, :as_requested)
  expect_well_formed(rule, rule.low, rule.high)
  for k in 0..=rule.degree {
    expect (rule.mean(x => x.powi(k)) / moment(F64(k))).is_near(1.0, 1e-9)
  }
}

// Chebyshev, Markov and Stieltjes showed that a Gaussian rule's running total of weights crosses
// the data's at every node. Unlike a high power, this notices a node that's misplaced in the bulk.
pub fn expect_interlacing(rule: Rule, values: [F64], weights: [F64]) {
  margin = 1e-12 * (rule.high - rule.low)
  for k, node in rule.nodes {
    below = weighted_mean(values, weights, x => if x < node - margin { 1.0 } else { 0.0 })
    up_to = weighted_mean(values, weights, x => if x <= node + margin { 1.0 } else { 0.0 })
    expect rule.weights[..k].sum() <= up_to + 1e-9 and below <= rule.weights[..k + 1].sum() + 1e-9
  }
}

// Returns whether no cut lies between two places, or on just one of them.
pub fn share_a_band(a: F64, b: F64, cuts: [F64]) -> Bool {
  cuts.all(cut => (a < cut) == (b < cut) and (a > cut) == (b > cut))
}

// Returns x^k in the band that has `place`, and 0 in the others.
pub fn power_beside(place: F64, cuts: [F64], x: F64, k: Int) -> F64 {
  if share_a_band(x, place, cuts) { x.powi(k) } else { 0.0 }
}

// Checks that the bands account for the rule's nodes, weights, degree and outcome.
pub fn expect_bands_add_up(rule: Rule) {
  var start = 0
  for band in rule.bands {
    end = start + band.count
    expect end > start and rule.nodes[start..end].all(node => band.low <= node <= band.high)
    expect (rule.weights[start..end].sum() / band.share).is_near(1.0, rule.tolerance)
    start = end
  }

  expect start == rule.nodes.size
  degrees = rule.bands.filter(band => band.outcome != :whole_sample).map(band => band.degree)
  expect rule.degree == (degrees.min() else (2 * rule.nodes.size - 1))
  worst_first = [Outcome.limited_by_density, :limited_by_rounding, :as_requested, :whole_sample]
  expect worst_first.first_where(outcome => rule.bands.any(band => band.outcome == outcome))
    == rule.outcome
}
