// A weighted sample, in the form that the rest of the package works on.

import math
import ./jacobi { Point }
import ./problem { Problem }

// The points are the distinct values in ascending order, and their weights are positive shares that
// add up to 1. `total_weight` is what the weights added up to before that.
pub type Sample { pub readonly points: List<Point>, pub readonly total_weight: F64 }
  where points.size > 0
  claim is_ascending(@points)
  claim every point in @points { not point.at.is_nan() and point.weight > 0.0 }

pub spec fn is_ascending(points: [Point]) -> Bool {
  every j in 0..points.size {
    every i in 0..j { points[i].at < points[j].at }
  }
}

// True if each of the points is at one of the others' places.
spec fn are_among(points: [Point], others: [Point]) -> Bool {
  every point in points {
    any other in others { other.at == point.at }
  }
}

pub spec fn is_sample(values: [F64], weights: [F64]) -> Bool {
  values.size == weights.size
    and (every x in values { x.is_finite() })
    and (every w in weights { w.is_finite() and w >= 0.0 })
    and (any w in weights { w > 0.0 })
}

pub fn Sample.new(values: [F64], weights: [F64]) -> Sample {
  claim succeeds == is_sample(values, weights)
  claim if succeeds {
    every point in result.points {
      any x in values { x == point.at }
    }
  }

  if values.size != weights.size { fail Problem.sizes_differ }
  if values.find_where(x => not x.is_finite()) is some(at) { fail Problem.bad_value(at) }
  if weights.find_where(w => not is_weight(w)) is some(at) { fail Problem.bad_weight(at) }

  Sample.of_points(List.filled_by(values.size, k => Point { at: values[k], weight: weights[k] }))
}

pub fn is_weight(number: F64) -> Bool { number.is_finite() and number >= 0.0 }

pub fn Sample.of_points(take points: List<Point>) -> Sample {
  require every point in points { not point.at.is_nan() and is_weight(point.weight) }
  claim succeeds == any point in old points { point.weight > 0.0 }
  claim if succeeds { are_among(result.points, old points) }

  heaviest = points.max_by(point => point.weight)?.weight else 0.0
  if heaviest == 0.0 { fail Problem.no_weight }

  // Weights are divided by the heaviest before they're added, so that no sum can overflow.
  for edit point in points { point.weight /= heaviest }
  points.sort_by(point => point.at)

  var merged = merge_repeats(points)
  total = math.sum_of(merged, point => point.weight)
  for edit point in merged { point.weight /= total }
  merged.retain(point => point.weight > 0.0)
  Sample { points: merged, total_weight: total * heaviest }
}

fn merge_repeats(sorted: [Point]) -> List<Point> {
  proved require every j in 0..sorted.size {
    every i in 0..=j { sorted[i].at <= sorted[j].at }
  }

  claim is_ascending(result) and are_among(result, sorted)

  var merged = List<Point>(), start = 0
  for end in 1..=sorted.size {
    if end < sorted.size and sorted[end].at == sorted[start].at { continue }
    weight = math.sum_of(sorted[start..end], point => point.weight)
    merged.push(Point { at: sorted[start].at, weight })
    start = end
  }

  merged
}

pub fn Sample.low(self) -> F64 { @points[0].at }
pub fn Sample.high(self) -> F64 { @points[@points.size - 1].at }

// Running totals of weight may be this far on the wrong side of each other, through rounding alone.
const interlacing_slack = 1e-6

// Returns whether the running total of these nodes' weights crosses the sample's at every node, as
// Chebyshev, Markov and Stieltjes showed that a Gaussian rule's does. Next to a far outlier, the
// other nodes can be lost to rounding without changing any moment, and only this shows it.
pub fn Sample.is_interlaced_by(self, nodes: [Point]) -> Bool {
  var next = 0, sample_total = 0.0, rule_total = 0.0
  for node in nodes {
    while next < @points.size and @points[next].at < node.at {
      sample_total += @points[next].weight
      next += 1
    }

    on_node = if @points.get(next) is some(point) and point.at == node.at {
      point.weight
    } else {
      0.0
    }

    if rule_total > sample_total + on_node + interlacing_slack { return false }
    rule_total += node.weight
    if sample_total > rule_total + interlacing_slack { return false }
  }

  true
}

// Returns the first place by which half of the weight has been passed. The points are in order.
pub fn median(points: [Point]) -> F64 {
  require points.size > 0

  var left = math.sum_of(points, point => point.weight) / 2.0
  for point in points[..points.size - 1] {
    left -= point.weight
    if left <= 0.0 { return point.at }
  }

  points[points.size - 1].at
}

// The position at which each distinct value first appears.
pub spec fn first_appearances(values: [F64]) -> [Int] {
  range_list(0, values.size).filter(k => is_first(values, k))
}

spec fn is_first(values: [F64], k: Int) -> Bool {
  0 <= k < values.size and every earlier in 0..k { values[earlier] != values[k] }
}

spec fn position_of(x: F64, values: [F64]) -> Int { values.find_where(value => value == x) else -1 }

// Ascending points that are all among the values are no more than the distinct values.
pub proof fn no_more_than_distinct(points: [Point], values: [F64]) {
  require is_ascending(points),
    every point in points {
      any x in values { x == point.at }
    }

  claim points.size <= first_appearances(values).size

  prove every point in points { is_first(values, position_of(point.at, values)) }

  pigeonhole(points, point => position_of(point.at, values), first_appearances(values))
}
