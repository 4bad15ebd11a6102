// Smolyak's sparse grids: signed sums of small product rules, which reach a total degree with far
// fewer points than the product of the full rules has.

import ./band { Band }
import ./ends { Ends }
import ./frame { Frame }
import ./jacobi { Point }
import ./request { Request }
import ./rule { Rule }
import ./sample { Sample, frame_of }
import ./search { band_for_sample }
import ./total { Total }

// Each point has a coordinate for each input, and no point is listed twice. The weights add up to
// 1, and some may be negative.
pub type Grid {
  pub readonly points: List<List<F64>>,
  pub readonly weights: List<F64>,
  pub readonly degree: Int,
}
  claim @weights.size == @points.size
  claim every j in 0..@points.size {
    every i in 0..j { @points[i] != @points[j] }
  }

// True if the point has a coordinate for each input, within that input's range.
pub spec fn is_in_range(point: [F64], rules: [Rule]) -> Bool {
  point.size == rules.size
    and every k, x in point { x.is_finite() and rules[k].low <= x <= rules[k].high }
}

// Returns the model's weighted average. It's called once at each point, in order.
pub fn Grid.mean<E>(self, model: fn([F64]) -> F64 fails E) -> F64 fails E {
  var mean = Total(0.0)
  for k, point in @points { mean.add(@weights[k] * model(point)) }
  mean.rounded
}

// Each rule has to reach the degree. The model may be a different polynomial in each combination of
// the inputs' bands, so each gets a grid of its own.
pub fn combine(rules: [Rule], degree: Int) -> Grid {
  claim succeeds and result.degree == degree
  claim succeeds and every point in result.points { is_in_range(point, rules) }

  ladders = rules.map(rule => rule.bands.map(band => ladder(band, degree, rule.tolerance)))
  band_counts = rules.map(rule => rule.bands.size)
  var picks = List.filled(rules.size, 0)
  var sums = sums_for_bands(rules, ladders, picks, degree)
  while advance(edit picks, band_counts, Int.max_value()) {
    invariant are_in_range(sums, rules)

    for bits, weight in sums_for_bands(rules, ladders, picks, degree) { sums[bits] = weight }
  }

  grid_of(sums, degree)
}

spec fn are_in_range(sums: Sums, rules: [Rule]) -> Bool {
  every bits, _ in sums { is_key(bits) and is_in_range(bits.map(F64.from_bits), rules) }
}

// `ladders` has one for each band of each rule, and `picks` chooses each rule's band.
fn sums_for_bands(rules: [Rule], ladders: [List<Ladder>], picks: [Int], degree: Int) -> Sums {
  proved require ladders.size == rules.size and every k, rule in rules {
    every rungs in ladders[k] { stays_within(rungs, rule.low, rule.high) }
  }

  claim are_in_range(result, rules)

  picked = List.filled_by(rules.size, k => ladders[k][picks[k]])
  sums = smolyak_sum(picked, degree / 2) else full_product(picked)
  prove every bits, _ in sums { is_key(bits) and is_in_range(bits.map(F64.from_bits), rules) } by {
    decodes_in_range(bits, picked, rules)
  }

  sums
}

// Leaves out the points whose weights have canceled.
fn grid_of(sums: Sums, degree: Int) -> Grid {
  proved require every bits, _ in sums { is_key(bits) }
  claim result.degree == degree
  claim every point in result.points {
    any bits, _ in sums { identical(point, bits.map(F64.from_bits)) }
  }

  var points = List<List<F64>>(), weights = List<F64>()
  for bits, weight in sums {
    invariant every point in points {
      any key, _ in sums {
        not _rest.has(key) and identical(point, key.map(F64.from_bits))
      }
    }

    if weight == 0.0 { continue }
    prove every key, _ in sums {
      key == bits or key.map(F64.from_bits) != bits.map(F64.from_bits)
    } by {
      one_key_for_each_point(key, bits)
    }

    points.push(bits.map(F64.from_bits))
    weights.push(weight)
  }

  Grid { points, weights, degree }
}

// One band's rules, from smallest to largest. The one at level k reaches degree 2k + 1 or the
// grid's degree, and the last always reaches the grid's. Each one's weights add up to the band's
// share.
type Ladder = List<List<Point>>

spec fn stays_within(rungs: [List<Point>], low: F64, high: F64) -> Bool {
  every rung in rungs {
    every point in rung { point.at.is_finite() and low <= point.at <= high }
  }
}

// The smaller rules are built and verified with the given one as their sample.
fn ladder(band: Band, degree: Int, tolerance: F64) -> Ladder {
  claim succeeds and stays_within(result, band.low, band.high)

  sample = Sample.of_points(band.points)
  var rungs = List<List<Point>>()
  for level in 0..=degree / 2 {
    // Every input that isn't being varied sits at level 0, so that has to be a single node.
    ends = if level == 0 { Ends.neither } else { band.ends }
    reach = min(2 * level + 1, degree)
    var found = smaller_rule(sample, reach, ends, tolerance)
    if reach < degree and found is some(points) and overshoots(points, sample, degree) {
      found = smaller_rule(sample, reach, :neither, tolerance)
    }

    rung = found else {
      rungs.push(sample.points)
      break
    }

    rungs.push(rung)
  }

  join_central_nodes(edit rungs, band, tolerance)
  rungs.map(rung => rung.map(point => Point { ..point, weight: point.weight * band.share }))
}

// Returns the smallest rule that reaches the degree, or none if it's no smaller than the sample or
// rounding breaks it.
fn smaller_rule(sample: Sample, degree: Int, ends: Ends, tolerance: F64) -> List<Point>? {
  claim succeeds
  claim if succeeds and result is some(rung) {
    every point in rung {
      point.at.is_finite() and sample.low() <= point.at <= sample.high()
    }
  }

  count = (degree + ends.count()) / 2 + 1
  if count >= sample.points.size { return none }

  request = Request.uncut(count, ends, sample.low(), sample.high(), tolerance)
  built = band_for_sample(sample, request) catch :nothing_verified { return none }
  if built.outcome is not :as_requested { return none }
  built.points
}

// This costs the grid three digits.
const max_overshoot = 1000.0

// Returns whether a small rule's moment of this degree dwarfs the sample's, as it does if it has a
// fixed end far beyond the weight. The grid would cancel that error, but not the rounding of it.
fn overshoots(points: [Point], sample: Sample, degree: Int) -> Bool {
  frame = frame_of(sample)
  magnitude(points, frame, degree) > max_overshoot * magnitude(sample.points, frame, degree)
}

fn magnitude(points: [Point], frame: Frame, degree: Int) -> F64 {
  points.sum(point => point.weight * frame.to_unit(point.at).abs().pow(F64(degree)))
}

// A symmetric input's odd rules all have a node at its mean. Rounding would make those differ, and
// the model would be run again at each. They're joined if that moves them far less than the
// tolerance.
fn join_central_nodes(edit rungs: Ladder, band: Band, tolerance: F64) {
  proved require stays_within(rungs, band.low, band.high)
  claim stays_within(rungs, band.low, band.high)

  center = rungs[0][0].at
  spread =
    band.points.sum(point => point.weight / band.share * (point.at / 2.0 - center / 2.0).abs())
  joining_distance = spread * tolerance / 1000.0
  for edit rung in rungs {
    for edit point in rung {
      if (point.at - center).abs() <= joining_distance { point.at = center }
    }
  }
}

// The weight of each point, by the bits of its coordinates.
type Sums = Map<List<u64>, F64>

// True if each coordinate is a node of one of its own input's rules.
spec fn is_on(bits: [u64], ladders: [Ladder]) -> Bool {
  bits.size == ladders.size and every k in 0..bits.size { has_node(ladders[k], bits[k]) }
}

spec fn has_node(rungs: [List<Point>], bits: u64) -> Bool {
  any rung in rungs {
    any point in rung { (point.at + 0.0).bits() == bits }
  }
}

fn full_product(ladders: [Ladder]) -> Sums {
  claim every bits, _ in result { is_on(bits, ladders) }

  var sums = Sums()
  add_product(edit sums, ladders, ladders.map(rungs => rungs.size - 1), 1.0)
  sums
}

// Combines the products whose levels add up to at most `budget`. Returns none if that takes as many
// points as the full product, as it does for two or three inputs.
fn smolyak_sum(ladders: [Ladder], budget: Int) -> Sums? {
  claim if result is some(found) {
    every bits, _ in found { is_on(bits, ladders) }
  }

  var full_size = 1.0
  for rungs in ladders { full_size *= F64(rungs[rungs.size - 1].size) }

  heights = ladders.map(rungs => rungs.size)
  var sums = Sums(), levels = List.filled(ladders.size, 0)
  loop {
    factor = coefficient(levels, heights, budget)
    if factor != 0.0 { add_product(edit sums, ladders, levels, factor) }
    if F64(sums.size) >= full_size { return none }
    if not advance(edit levels, heights, budget) { return sums }
  }
}

// Returns how often a product is counted. That's the sum of (-1)^j over the ways to raise j
// different inputs by one level, within the budget and their ladders.
fn coefficient(levels: [Int], heights: [Int], budget: Int) -> F64 {
  var raisable = 0
  for k, level in levels { raisable += Int(level + 1 < heights[k]) }
  if raisable == 0 { return 1.0 }

  spare = budget - levels.sum()
  if spare >= raisable { return 0.0 }

  // The sum comes to (-1)^spare times the binomial coefficient of raisable - 1 and spare.
  var factor = 1.0
  for k in 1..=spare { factor = -factor * F64(raisable - k) / F64(k) }
  factor
}

fn add_product(edit sums: Sums, ladders: [Ladder], levels: [Int], factor: F64) {
  proved require levels.size == ladders.size
  proved require every key, _ in sums { is_on(key, ladders) }
  claim every key, _ in sums { is_on(key, ladders) }

  sizes = List.filled_by(levels.size, k => ladders[k][levels[k]].size)
  var picks = List.filled(levels.size, 0)
  loop {
    invariant every key, _ in sums { is_on(key, ladders) }

    var bits = List<u64>(), weight = factor
    for k, pick in picks {
      invariant bits.size == k and every i in 0..k { has_node(ladders[i], bits[i]) }

      point = ladders[k][levels[k]][pick]
      bits.push((point.at + 0.0).bits())  // Adding 0 turns -0 into 0.
      weight *= point.weight
    }

    sums.get_or_insert(bits, 0.0) += weight
    if not advance(edit picks, sizes, Int.max_value()) { return }
  }
}

// Steps like an odometer, through the digits that are below their limits and add up to at most
// `budget`. Returns false after the last.
fn advance(edit digits: [Int], limits: [Int], budget: Int) -> Bool {
  var total = digits.sum()
  for k in reverse 0..digits.size {
    if digits[k] + 1 < limits[k] and total < budget {
      digits[k] += 1
      return true
    }

    total -= digits[k]
    digits[k] = 0
  }

  false
}

// True if no coordinate is -0, which equals 0 but has other bits.
spec fn is_key(bits: [u64]) -> Bool {
  every b in bits { (F64.from_bits(b) + 0.0).bits() == b }
}

proof fn decodes_in_range(bits: [u64], ladders: [Ladder], rules: [Rule]) {
  require ladders.size == rules.size, is_on(bits, ladders)
  require every k in 0..rules.size { stays_within(ladders[k], rules[k].low, rules[k].high) }
  claim is_key(bits) and is_in_range(bits.map(F64.from_bits), rules)

  prove every k in 0..bits.size { decodes_within(bits[k], rules[k].low, rules[k].high) } by {
    node_decodes(ladders[k], bits[k], rules[k].low, rules[k].high)
  }
}

spec fn decodes_within(bits: u64, low: F64, high: F64) -> Bool {
  x = F64.from_bits(bits)
  (x + 0.0).bits() == bits and x.is_finite() and low <= x <= high
}

proof fn node_decodes(rungs: [List<Point>], bits: u64, low: F64, high: F64) {
  require stays_within(rungs, low, high), has_node(rungs, bits)
  claim decodes_within(bits, low, high)

  prove every x: F64 {
    if x.is_finite() and low <= x <= high { decodes_within((x + 0.0).bits(), low, high) }
  }
}

proof fn one_key_for_each_point(a: [u64], b: [u64]) {
  require is_key(a), is_key(b), a.size <= Size.max_items(), b.size <= Size.max_items()
  claim a == b or a.map(F64.from_bits) != b.map(F64.from_bits)

  if a.map(F64.from_bits) == b.map(F64.from_bits) {
    prove every k in 0..a.size { a[k] == b[k] } by {
      prove (F64.from_bits(a[k]) + 0.0).bits() == (F64.from_bits(b[k]) + 0.0).bits()
    }
  }
}
