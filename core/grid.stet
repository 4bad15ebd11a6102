// Smolyak's sparse grids: signed sums of small product rules, which reach a total degree with far
// fewer points than the product of the full rules has.

import ./ends { Ends }
import ./jacobi { Point }
import ./rule { Rule, rule_for_sample }
import ./sample { Sample }

// Each point has a coordinate for each input, and no point is listed twice. The weights add up to
// 1, and some may be negative.
pub type Grid {
  pub readonly points: List<List<F64>>,
  pub readonly weights: List<F64>,
  pub readonly degree: Int,
}
  claim @weights.size == @points.size

// Returns the model's weighted average. It's called once at each point, in order.
pub fn Grid.mean<E>(self, model: fn([F64]) -> F64 fails E) -> F64 fails E {
  var mean = 0.0
  for k, point in @points { mean += @weights[k] * model(point) }
  mean
}

// Each rule has to reach the degree.
pub fn combine(rules: [Rule], degree: Int) -> Grid {
  claim succeeds

  ladders = rules.map(rule => ladder(rule, degree))
  sums = smolyak_sum(ladders, degree / 2) else full_product(ladders)

  var points = List<List<F64>>(), weights = List<F64>()
  for bits, weight in sums {
    if weight == 0.0 { continue }
    points.push(bits.map(coordinate => F64.from_bits(coordinate)))
    weights.push(weight)
  }

  Grid { points, weights, degree }
}

// One input's rules, from smallest to largest. The one at level k reaches degree 2k + 1 or the
// grid's degree, and the last always reaches the grid's.
type Ladder = List<List<Point>>

// The smaller rules are built and verified with the given one as their sample.
fn ladder(rule: Rule, degree: Int) -> Ladder {
  claim succeeds

  sample = Sample.new(rule.nodes, rule.weights)
  var rungs = List<List<Point>>()
  for level in 0..=degree / 2 {
    // Every input that isn't being varied sits at level 0, so that has to be a single node.
    ends = if level == 0 { Ends.neither } else { rule.ends }
    count = (min(2 * level + 1, degree) + ends.count()) / 2 + 1
    rung = smaller_rule(sample, count, ends, rule.tolerance) else {
      rungs.push(sample.points)
      break
    }

    rungs.push(rung)
  }

  share_center(edit rungs, rule)
  rungs
}

// Returns none if the sample has no more points than that, or rounding breaks the rule.
fn smaller_rule(sample: Sample, count: Int, ends: Ends, tolerance: F64) -> List<Point>? {
  proved require every point in sample.points { point.at.is_finite() }

  built = rule_for_sample(sample, count, ends, tolerance) catch :nothing_verified { return none }
  if built.outcome is not :as_requested { return none }
  List.filled_by(count, k => Point { at: built.nodes[k], weight: built.weights[k] })
}

// A symmetric input's odd rules all have a node at its mean. Rounding would make those differ, and
// the model would be run again at each. They're joined if that moves them far less than the
// tolerance.
fn share_center(edit rungs: Ladder, rule: Rule) {
  center = rungs[0][0].at
  blur = rule.mean(x => (x / 2.0 - center / 2.0).abs()) * rule.tolerance / 1000.0
  for edit rung in rungs {
    for edit point in rung {
      if (point.at - center).abs() <= blur { point.at = center }
    }
  }
}

// The weight of each point, by the bits of its coordinates.
type Sums = Map<List<u64>, F64>

fn full_product(ladders: [Ladder]) -> Sums {
  var sums = Sums()
  add_product(edit sums, ladders, ladders.map(rungs => rungs.size - 1), 1.0)
  sums
}

// Combines the products whose levels add up to at most `budget`. Returns none if that takes as many
// points as the full product, as it does for two or three inputs.
fn smolyak_sum(ladders: [Ladder], budget: Int) -> Sums? {
  var full_size = 1.0
  for rungs in ladders { full_size *= F64(rungs[rungs.size - 1].size) }

  heights = ladders.map(rungs => rungs.size)
  var sums = Sums(), levels = List.filled(ladders.size, 0)
  loop {
    factor = coefficient(levels, heights, budget)
    if factor != 0.0 { add_product(edit sums, ladders, levels, factor) }
    if F64(sums.size) >= full_size { return none }
    if not advance(edit levels, heights, budget) { return sums }
  }
}

// Returns how often a product is counted. That's the sum of (-1)^j over the ways to raise j
// different inputs by one level, within the budget and their ladders.
fn coefficient(levels: [Int], heights: [Int], budget: Int) -> F64 {
  var raisable = 0
  for k, level in levels { raisable += Int(level + 1 < heights[k]) }
  if raisable == 0 { return 1.0 }

  spare = budget - levels.sum()
  if spare >= raisable { return 0.0 }

  // The sum comes to (-1)^spare times the binomial coefficient of raisable - 1 and spare.
  var factor = 1.0
  for k in 1..=spare { factor = -factor * F64(raisable - k) / F64(k) }
  factor
}

fn add_product(edit sums: Sums, ladders: [Ladder], levels: [Int], factor: F64) {
  sizes = List.filled_by(levels.size, k => ladders[k][levels[k]].size)
  var picks = List.filled(levels.size, 0)
  loop {
    var bits = List<u64>(), weight = factor
    for k, pick in picks {
      point = ladders[k][levels[k]][pick]
      bits.push((point.at + 0.0).bits())  // Adding 0 turns -0 into 0.
      weight *= point.weight
    }

    sums.get_or_insert(bits, 0.0) += weight
    if not advance(edit picks, sizes, Int.max_value()) { return }
  }
}

// Steps like an odometer, through the digits that are below their limits and add up to at most
// `budget`. Returns false after the last.
fn advance(edit digits: [Int], limits: [Int], budget: Int) -> Bool {
  var total = digits.sum()
  for k in reverse 0..digits.size {
    if digits[k] + 1 < limits[k] and total < budget {
      digits[k] += 1
      return true
    }

    total -= digits[k]
    digits[k] = 0
  }

  false
}
