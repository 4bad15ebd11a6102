// A weighted sample, in the form that the rest of the package works on.

import math
import ./frame { Frame }
import ./jacobi { Point }
import ./problem { Problem }

// The points are the distinct values in ascending order, and their weights are positive shares that
// add up to 1. `total_weight` is what the weights added up to before that.
pub type Sample { pub readonly points: List<Point>, pub readonly total_weight: F64 }
  where points.size > 0
  claim is_ascending(@points)
  claim every point in @points {
    not point.at.is_nan() and 0.0 < point.weight < F64.infinity()
  }

pub spec fn is_ascending(points: [Point]) -> Bool {
  every j in 0..points.size {
    every i in 0..j { points[i].at < points[j].at }
  }
}

// True if each of the points that has weight is at a place where the others have some.
spec fn are_among(points: [Point], others: [Point]) -> Bool {
  every point in points {
    if point.weight > 0.0 {
      any other in others { other.at == point.at and other.weight > 0.0 }
    }
  }
}

// A weight that's at least this share of the heaviest can't underflow, in a sample of any size.
const safe_share = 1e-290

pub spec fn is_significant(weight: F64, weights: [F64]) -> Bool {
  weight > 0.0 and every other in weights { other < weight or weight / other >= safe_share }
}

// True if the sample has this value, with some weight.
pub spec fn has_value(values: [F64], weights: [F64], x: F64) -> Bool {
  any k in 0..min(values.size, weights.size) { values[k] == x and weights[k] > 0.0 }
}

// True if the places are the values that have weight. Only one whose share of it may underflow can
// be left out.
pub spec fn is_support(places: [F64], values: [F64], weights: [F64]) -> Bool {
  values.size == weights.size
    and (every x in places { has_value(values, weights, x) })
    and every k, value in values {
      if is_significant(weights[k], weights) {
        any x in places { x == value }
      }
    }
}

pub spec fn is_sample(values: [F64], weights: [F64]) -> Bool {
  values.size == weights.size
    and (every x in values { x.is_finite() })
    and (every w in weights { w.is_finite() and w >= 0.0 })
    and (any w in weights { w > 0.0 })
}

pub fn Sample.new(values: [F64], weights: [F64]) -> Sample {
  claim succeeds == is_sample(values, weights)
  claim if succeeds { is_support(result.places(), values, weights) }

  if values.size != weights.size { fail Problem.sizes_differ }
  if values.find_where(x => not x.is_finite()) is some(at) { fail Problem.bad_value(at) }
  if weights.find_where(w => not is_weight(w)) is some(at) { fail Problem.bad_weight(at) }

  Sample.of_points(List.filled_by(values.size, k => Point { at: values[k], weight: weights[k] }))
}

pub fn is_weight(number: F64) -> Bool { number.is_finite() and number >= 0.0 }

pub fn Sample.of_points(take points: List<Point>) -> Sample {
  require every point in points { not point.at.is_nan() and is_weight(point.weight) }
  claim succeeds == any point in old points { point.weight > 0.0 }
  claim if succeeds { are_among(result.points, old points) }
  claim if succeeds {
    every given in old points {
      if is_significant(given.weight, (old points).map(point => point.weight)) {
        any point in result.points { point.at == given.at }
      }
    }
  }

  heaviest = points.max_by(point => point.weight)?.weight else 0.0
  if heaviest == 0.0 { fail Problem.no_weight }

  // Weights are divided by the heaviest before they're added, so that no sum can overflow.
  divide_weights_in_place(edit points, heaviest)
  prove are_among(points, old points)
  prove every point in points { 0.0 <= point.weight <= 1.0 }
  spec weights = (old points).map(point => point.weight)
  prove every k, given in old points {
    if is_significant(given.weight, weights) {
      points[k].at == given.at and points[k].weight >= safe_share
    }
  }

  sample = Sample.of_scaled_points(points)
  Sample { ..sample, total_weight: sample.total_weight * heaviest }
}

// Returns the sample of points whose heaviest weight is 1.
fn Sample.of_scaled_points(take points: List<Point>) -> Sample {
  proved require every point in points { not point.at.is_nan() and 0.0 <= point.weight <= 1.0 }
  proved require any point in points { point.weight == 1.0 }
  claim are_among(result.points, old points)
  claim every given in old points {
    if given.weight >= safe_share {
      any point in result.points { point.at == given.at }
    }
  }

  points.sort_by(point => point.at)
  total = weight_of(points)
  prove any point in points { point.weight == 1.0 }
  prove F64(4 * points.size - 3) <= 1e30
  prove 1.0 <= total
  prove total <= 1e30
  prove are_among(points, old points)

  var merged = merge_repeats(points)
  spec sums = merged
  prove every given in old points {
    any point in sums { point.at == given.at and point.weight >= given.weight }
  }

  divide_weights_in_place(edit merged, total)
  prove every k, sum in sums {
    if sum.weight >= safe_share { merged[k].at == sum.at and merged[k].weight > 0.0 }
  } by {
    share_is_positive(sum.weight, total)
  }

  prove are_among(merged, sums)
  prove every point in merged { point.weight < F64.infinity() }
  merged.retain(point => point.weight > 0.0)
  prove are_among(merged, sums)
  prove every sum in sums {
    if sum.weight >= safe_share {
      any point in merged { point.at == sum.at }
    }
  }

  Sample { points: merged, total_weight: total }
}

proof fn share_is_positive(weight: F64, total: F64) {
  require weight >= safe_share, 0.0 < total <= 1e30
  claim weight / total > 0.0

  prove weight / total >= safe_share / total
  prove safe_share / total >= safe_share / 1e30
}

pub fn with_weights_divided(points: [Point], divisor: F64) -> List<Point> {
  points.map(point => Point { ..point, weight: point.weight / divisor })
}

// A sample may be too large to copy.
fn divide_weights_in_place(edit points: [Point], divisor: F64) {
  claim every k in 0..points.size {
    identical(points[k].at, (old points)[k].at)
      and identical(points[k].weight, (old points)[k].weight / divisor)
  }

  for edit point in points { point.weight /= divisor }
}

fn merge_repeats(sorted: [Point]) -> List<Point> {
  proved require every j in 0..sorted.size {
    every i in 0..=j { sorted[i].at <= sorted[j].at }
  }

  proved require every point in sorted { 0.0 <= point.weight <= 1.0 }
  claim is_ascending(result) and are_among(result, sorted)
  claim every point in result { 0.0 <= point.weight <= 1e30 }
  claim every given in sorted {
    any point in result { point.at == given.at and point.weight >= given.weight }
  }

  var merged = List<Point>(), start = 0
  for end in 1..sorted.size + 1 {
    invariant if end <= sorted.size { sorted[end - 1].at == sorted[start].at }
    invariant every k in 0..start {
      any point in merged {
        point.at == sorted[k].at and point.weight >= sorted[k].weight
      }
    }

    if end < sorted.size and sorted[end].at == sorted[start].at { continue }
    weight = weight_of(sorted[start..end])
    merged.push(Point { at: sorted[start].at, weight })
    start = end
  }

  merged
}

// Adds by halves, so that rounding doesn't build up. Nothing can be proved about `math.sum_of`.
fn weight_of(points: [Point]) -> F64 {
  proved require points.size > 0 and every point in points { 0.0 <= point.weight <= 1.0 }
  claim terminates
  claim every point in points { point.weight <= result }
  claim if result > 0.0 {
    any point in points { point.weight > 0.0 }
  }

  // This leaves room for each addition to round up.
  claim 0.0 <= result <= F64(4 * points.size - 3)

  if points.size <= 16 {
    var total = points[0].weight
    for k in 1..points.size {
      invariant 0.0 <= total <= F64(4 * k - 3)
      invariant every i in 0..k { points[i].weight <= total }
      invariant if total > 0.0 {
        any point in points { point.weight > 0.0 }
      }

      total += points[k].weight
    }

    return total
  }

  half = points.size / 2

  // allow(deep-input): each call halves the points.
  weight_of(points[..half]) + weight_of(points[half..])
}

pub spec fn Sample.places(self) -> [F64] { @points.map(point => point.at) }

pub fn Sample.low(self) -> F64 { @points[0].at }
pub fn Sample.high(self) -> F64 { @points[@points.size - 1].at }

pub fn frame_of(sample: Sample) -> Frame {
  Frame.new(sample.low(), median(sample.points), sample.high())
}

// Running totals of weight may be this far on the wrong side of each other, through rounding alone.
const interlacing_slack = 1e-6

// Returns whether the running total of these nodes' weights crosses the sample's at every node, as
// Chebyshev, Markov and Stieltjes showed that a Gaussian rule's does. Next to a far outlier, that
// catches some misplaced nodes that no moment shows. It still passes one that has drifted into the
// gap beside its values, which clusters.stet repairs.
pub fn Sample.is_interlaced_by(self, nodes: [Point]) -> Bool {
  var next = 0, sample_total = 0.0, rule_total = 0.0
  for node in nodes {
    while next < @points.size and @points[next].at < node.at {
      sample_total += @points[next].weight
      next += 1
    }

    on_node = if @points.get(next) is some(point) and point.at == node.at {
      point.weight
    } else {
      0.0
    }

    if rule_total > sample_total + on_node + interlacing_slack { return false }
    rule_total += node.weight
    if sample_total > rule_total + interlacing_slack { return false }
  }

  true
}

// Returns the first place by which half of the weight has been passed. The points are in order.
pub fn median(points: [Point]) -> F64 {
  require points.size > 0

  var left = math.sum_of(points, point => point.weight) / 2.0
  for point in points[..points.size - 1] {
    left -= point.weight
    if left <= 0.0 { return point.at }
  }

  points[points.size - 1].at
}

// The position at which each distinct value first appears.
pub spec fn first_appearances(values: [F64]) -> [Int] {
  range_list(0, values.size).filter(k => is_first(values, k))
}

spec fn is_first(values: [F64], k: Int) -> Bool {
  0 <= k < values.size and every earlier in 0..k { values[earlier] != values[k] }
}

spec fn position_of(x: F64, values: [F64]) -> Int { values.find_where(value => value == x) else -1 }

// Ascending points that are all among the values are no more than the distinct values.
pub proof fn no_more_than_distinct(points: [Point], values: [F64]) {
  require is_ascending(points),
    every point in points {
      any x in values { x == point.at }
    }

  claim points.size <= first_appearances(values).size

  prove every point in points { is_first(values, position_of(point.at, values)) }

  pigeonhole(points, point => position_of(point.at, values), first_appearances(values))
}
