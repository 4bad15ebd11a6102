// A one-dimensional rule, and the search for the largest one that passes verification.

import ./jacobi { Point, Step, gaussian_points }
import ./moments { Target }
import ./orthogonal { recurrence }
import ./problem { Problem }
import ./sample { Sample }

// Why a rule has the size that it has.
pub type Outcome =
  // It has as many nodes as were asked for.
  | as_requested
  // The sample has no more distinct values than that. They're the nodes, so every average is exact.
  | whole_sample
  // Rounding broke each larger rule.
  | limited_by_rounding

// The weights add up to 1, and the rule was verified on polynomials up to `degree`. `low` and
// `high` are the data's range, and `total_weight` is the sum of the sample's weights.
pub type Rule {
  pub readonly nodes: List<F64>,
  pub readonly weights: List<F64>,
  pub readonly degree: Size,
  pub readonly outcome: Outcome,
  pub readonly low: F64,
  pub readonly high: F64,
  pub readonly total_weight: F64,
}

// Returns the model's weighted average. It's called once at each node, in order.
pub fn Rule.mean<E>(self, model: fn(F64) -> F64 fails E) -> F64 fails E {
  var mean = 0.0
  for k, node in @nodes { mean += @weights[k] * model(node) }
  mean
}

// Returns the model's weighted sum, with the weights as they were given.
pub fn Rule.integral<E>(self, model: fn(F64) -> F64 fails E) -> F64 fails E {
  @total_weight * @mean(model)
}

// Returns the rule that's the sample itself.
pub fn whole_sample(sample: Sample) -> Rule {
  Rule {
    nodes: sample.points.map(point => point.at),
    weights: sample.points.map(point => point.weight),
    degree: 2 * sample.points.size - 1,
    outcome: :whole_sample,
    low: sample.low(),
    high: sample.high(),
    total_weight: sample.total_weight,
  }
}

// Returns the largest rule of at most `count` nodes that meets the target.
pub fn largest_rule(sample: Sample, target: Target, count: Size) -> Rule {
  steps = recurrence(target.frame.unit_points(sample.points), count)
  for (size, degree) in attempts(steps.size) {
    points = candidate(steps[..size], sample, target) else continue
    if not is_well_formed(points, sample.low(), sample.high()) { continue }
    if not target.is_met(points, degree) { continue }

    return Rule {
      nodes: points.map(point => point.at),
      weights: points.map(point => point.weight),
      degree,
      outcome: if degree == 2 * count - 1 { :as_requested } else { :limited_by_rounding },
      low: sample.low(),
      high: sample.high(),
      total_weight: sample.total_weight,
    }
  }

  fail Problem.nothing_verified
}

// Lists each size with the degree that it has to reach, best first. The last resort is one node
// that's only right for a constant, for data whose mean is too far from any F64.
fn attempts(count: Size) -> List<(Size, Size)> {
  var attempts = List<(Size, Size)>()
  for size in reverse 1..count + 1 { attempts.push((size, 2 * size - 1)) }
  attempts.push((1, 0))
  attempts
}

fn candidate(steps: [Step], sample: Sample, target: Target) -> List<Point>? {
  var points = try gaussian_points(steps)

  // A node that has settled on the sample's last value can be rounded to just past it. It's moved
  // back before the rule is verified, so that this can't hide a larger error.
  for edit point in points {
    point.at = target.frame.from_unit(point.at).clamp(sample.low(), sample.high())
  }

  points
}

fn is_well_formed(points: [Point], low: F64, high: F64) -> Bool {
  for k, point in points {
    if not (low <= point.at <= high and point.weight > 0.0) { return false }
    if k > 0 and not (points[k - 1].at < point.at) { return false }
  }

  true
}
