// A one-dimensional rule, which is the rules of its bands side by side.

part rule_spec

import ./band { Band, Outcome, gaussian_degree }
import ./edges { Edges }
import ./ends { Ends }
import ./jacobi { Point }
import ./total { Total }

pub type Origin = sample | density

// The weights add up to 1, and each band was verified on polynomials up to `degree`, or is whole.
// `low` and `high` are the data's range, and `total_weight` is the sum of the sample's weights, or
// the density's integral.
pub type Rule {
  pub readonly nodes: List<F64>,
  pub readonly weights: List<F64>,
  pub readonly degree: Size,
  pub readonly outcome: Outcome,
  pub readonly ends: Ends,
  pub readonly tolerance: F64,
  pub readonly low: F64,
  pub readonly high: F64,
  pub readonly total_weight: F64,
  pub readonly bands: List<Band>,
  internal readonly origin: Origin,
}
  claim @nodes.size > 0 and @weights.size == @nodes.size
  claim every k in 1..@nodes.size { @nodes[k - 1] < @nodes[k] }
  claim every node in @nodes { node.is_finite() and @low <= node <= @high }
  claim every weight in @weights { weight.is_finite() and weight > 0.0 }
  claim if @ends.fixes_low { @nodes[0] == @low }
  claim if @ends.fixes_high { @nodes[@nodes.size - 1] == @high }
  claim @bands.size > 0 and are_points_of(@bands, @nodes, @weights)
  claim every k, band in @bands {
    @low <= band.low
      and band.high <= @high
      and band.ends.fixes_low == (@ends.fixes_low and k == 0)
      and band.ends.fixes_high == (@ends.fixes_high and k == @bands.size - 1)
  }
  claim if @ends.fixes_low { @bands[0].low == @low }
  claim if @ends.fixes_high { @bands[@bands.size - 1].high == @high }
  claim if @outcome is :whole_sample {
    @degree == gaussian_degree(@nodes.size, :neither)
  } else {
    (every band in @bands { band.outcome is :whole_sample or band.degree >= @degree })
      and (any band in @bands { band.outcome is not :whole_sample and band.degree == @degree })
  }
  claim any band in @bands { band.outcome == @outcome }
  claim every band in @bands { severity(band.outcome) <= severity(@outcome) }

// Returns whether the rule is right for every polynomial of this degree.
pub fn Rule.reaches(self, degree: Int) -> Bool { degree <= @degree or @outcome is :whole_sample }

// Returns the model's weighted average. It's called once at each node, in order.
pub fn Rule.mean<E>(self, model: fn(F64) -> F64 fails E) -> F64 fails E {
  var mean = Total(0.0)
  for k, node in @nodes { mean.add(@weights[k] * model(node)) }
  mean.rounded
}

// Returns the model's weighted sum, with the weights as they were given.
pub fn Rule.integral<E>(self, model: fn(F64) -> F64 fails E) -> F64 fails E {
  @total_weight * @mean(model)
}

// Returns the rule that has these bands. Every rule is made here.
internal fn join(
  take bands: List<Band>,
  range: Edges,
  ends: Ends,
  tolerance: F64,
  total_weight: F64,
  origin: Origin,
) -> Rule {
  proved require are_in_order(bands) and fit_range(bands, range, ends)
  claim identical(result.bands, old bands)
    and result.nodes.size == (old bands).sum(band => band.count)
  claim result.low == range.low and result.high == range.high
  claim result.ends == ends and identical(result.tolerance, tolerance)
  claim identical(result.total_weight, total_weight)

  (nodes, weights) = nodes_and_weights(bands)
  degrees = bands.filter_map(band => if band.outcome is :whole_sample { none } else { band.degree })
  degree = degrees.min() else (2 * nodes.size - 1)
  Rule {
    nodes,
    weights,
    degree,
    outcome: joint_outcome(bands),
    ends,
    tolerance,
    low: range.low,
    high: range.high,
    total_weight,
    bands,
    origin,
  }
}

internal fn are_in_order(bands: [Band]) -> Bool {
  every k in 1..bands.size {
    bands[k - 1].points[bands[k - 1].count - 1].at < bands[k].points[0].at
  }
}

// True if the bands are within the range, and the outer ones have its fixed ends.
internal fn fit_range(bands: [Band], range: Edges, ends: Ends) -> Bool {
  bands.size > 0
    and (bands[0].low == range.low or not ends.fixes_low)
    and (bands[bands.size - 1].high == range.high or not ends.fixes_high)
    and every k, band in bands {
      range.low <= band.low and band.high <= range.high and band.ends == ends.of_band(k, bands.size)
    }
}

// Panics unless the bands can be joined, which only a bug could cause. `join` asks for a proof of
// that, and a sample's bands have one. A density's or a conversion's don't, so they go through here
// first. It's a function so that it can have a `require`, which is tested as the program runs, and
// which the caller's proof can then rely on.
internal fn check_joinable(bands: [Band], range: Edges, ends: Ends) {
  require are_in_order(bands) and fit_range(bands, range, ends)
}

fn nodes_and_weights(bands: [Band]) -> (List<F64>, List<F64>) {
  proved require are_in_order(bands)
  claim are_points_of(bands, result.0, result.1) and are_in_line(bands, result.0)

  var nodes = List<F64>(), weights = List<F64>()
  for k, band in bands {
    invariant are_points_of(bands[..k], nodes, weights) and are_in_line(bands[..k], nodes)

    nodes.append(band.points.map(point => point.at))
    weights.append(band.points.map(point => point.weight))
  }

  (nodes, weights)
}

fn joint_outcome(bands: [Band]) -> Outcome {
  if bands.any(band => band.outcome is :limited_by_density) { return :limited_by_density }
  if bands.any(band => band.outcome is :limited_by_rounding) { return :limited_by_rounding }
  if bands.all(band => band.outcome is :whole_sample) { :whole_sample } else { :as_requested }
}
