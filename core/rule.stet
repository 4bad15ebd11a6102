// A one-dimensional rule, which is the rules of its bands side by side.

import ./band {
  Band, Edges, Outcome, Request, band_for_sample, gaussian_degree, is_largest_verified,
  largest_rule, target_of, whole_band,
}
import ./cuts { Cuts, Run }
import ./ends { Ends }
import ./jacobi { Point }
import ./moments { Target }
import ./problem { Problem }
import ./sample { Sample }
import ./sharing { share_nodes }

// The weights add up to 1, and each band was verified on polynomials up to `degree`, or is whole.
// `low` and `high` are the data's range, and `total_weight` is the sum of the sample's weights, or
// the density's integral.
pub type Rule {
  pub readonly nodes: List<F64>,
  pub readonly weights: List<F64>,
  pub readonly degree: Size,
  pub readonly outcome: Outcome,
  pub readonly ends: Ends,
  pub readonly tolerance: F64,
  pub readonly low: F64,
  pub readonly high: F64,
  pub readonly total_weight: F64,
  pub readonly bands: List<Band>,
}
  claim @nodes.size > 0 and @weights.size == @nodes.size
  claim every k in 1..@nodes.size { @nodes[k - 1] < @nodes[k] }
  claim every node in @nodes { node.is_finite() and @low <= node <= @high }
  claim every weight in @weights { weight.is_finite() and weight > 0.0 }
  claim if @ends.fixes_low { @nodes[0] == @low }
  claim if @ends.fixes_high { @nodes[@nodes.size - 1] == @high }
  claim match @outcome {
    :whole_sample => @degree == gaussian_degree(@nodes.size, :neither)
    :as_requested => @degree == gaussian_degree(@nodes.size, @ends)
    :limited_by_rounding | :limited_by_density => @degree == gaussian_degree(@nodes.size, @ends)
      or (@degree == 0 and @nodes.size == if @ends is :both { 2 } else { 1 })
  }

// True if the rule has the ends that were asked for and no more nodes, and its label is truthful.
pub spec fn Rule.answers(self, count: Int, ends: Ends) -> Bool {
  full_degree = gaussian_degree(count, ends)
  @ends == ends and @nodes.size <= count and match @outcome {
    :as_requested => @nodes.size == count and @degree == full_degree
    // That these are all of the sample's values is claimed where those are known, by `fits_sample`.
    :whole_sample => @nodes[0] == @low and @nodes[@nodes.size - 1] == @high
    :limited_by_rounding | :limited_by_density => @degree < full_degree
  }
}

pub spec fn points_of(rule: Rule) -> [Point] {
  range_list(0, rule.nodes.size).map(k => Point { at: rule.nodes[k], weight: rule.weights[k] })
}

// Returns whether the rule is right for every polynomial of this degree.
pub fn Rule.reaches(self, degree: Int) -> Bool { degree <= @degree or @outcome is :whole_sample }

// Returns the model's weighted average. It's called once at each node, in order.
pub fn Rule.mean<E>(self, model: fn(F64) -> F64 fails E) -> F64 fails E {
  var mean = 0.0
  for k, node in @nodes { mean += @weights[k] * model(node) }
  mean
}

// Returns the model's weighted sum, with the weights as they were given.
pub fn Rule.integral<E>(self, model: fn(F64) -> F64 fails E) -> F64 fails E {
  @total_weight * @mean(model)
}

// Joins the bands, which are in order.
pub fn join(
  take bands: List<Band>,
  range: Edges,
  ends: Ends,
  tolerance: F64,
  total_weight: F64,
) -> Rule {
  points = bands.flat_map(band => band.points)
  degrees = bands.filter_map(band => if band.outcome is :whole_sample { none } else { band.degree })
  Rule {
    nodes: points.map(point => point.at),
    weights: points.map(point => point.weight),
    degree: degrees.min() else (2 * points.size - 1),
    outcome: joint_outcome(bands),
    ends,
    tolerance,
    low: range.low,
    high: range.high,
    total_weight,
    bands,
  }
}

fn joint_outcome(bands: [Band]) -> Outcome {
  if bands.any(band => band.outcome is :limited_by_density) { return :limited_by_density }
  if bands.any(band => band.outcome is :limited_by_rounding) { return :limited_by_rounding }
  if bands.all(band => band.outcome is :whole_sample) { :whole_sample } else { :as_requested }
}

pub fn rule_for_sample(sample: Sample, cuts: Cuts, count: Int, ends: Ends, tolerance: F64) -> Rule {
  // As a `proved require`, this would make every importer prove much of the package again.
  require sample.low().is_finite() and sample.high().is_finite()

  claim succeeds or (fails Problem.nothing_verified and sample.points.size > count)
  claim if succeeds {
    result.answers(count, ends) and result.nodes.size <= sample.points.size
  }

  claim if succeeds { result.outcome is not :limited_by_density }
  claim if succeeds { result.low == sample.low() and result.high == sample.high() }
  claim if succeeds {
    (result.outcome is :whole_sample) == (sample.points.size <= count)
  }

  claim if succeeds and result.outcome is :whole_sample {
    identical(points_of(result), sample.points)
  }

  claim if succeeds and result.outcome is not :whole_sample {
    request = Request.uncut(count, ends, sample.low(), sample.high(), tolerance)
    is_largest_verified(result.bands[0], sample, target_of(sample, request), request)
  }

  runs = cuts.divide_sample(sample)
  counts = share_nodes(runs.map(run => run.end - run.start), count, ends)
  var bands = List<Band>()
  for k, run in runs {
    bands.push(band_for_run(sample, run, counts[k], ends.of_band(k, runs.size), tolerance))
  }

  range = Edges { low: sample.low(), high: sample.high() }
  join(bands, range, ends, tolerance, sample.total_weight)
}

// The nodes stay between the run's own least and greatest values, which keeps them off the cuts.
fn band_for_run(sample: Sample, run: Run, count: Size, ends: Ends, tolerance: F64) -> Band {
  points = sample.points[run.start..run.end]
  (low, high) = (points[0].at, points[points.size - 1].at)
  request = Request { count, ends, low, high, tolerance, edges: run.edges }
  if points.size == sample.points.size { return band_for_points(points, sample, request) }

  own = Sample.of_points(points)
  band_for_points(points, own, Request { ..request, share: own.total_weight })
}

// `own` has the same points, with weights that add up to 1.
fn band_for_points(points: [Point], own: Sample, request: Request) -> Band {
  if points.size <= request.count {
    whole_band(points, request)
  } else {
    band_for_sample(own, request)
  }
}

// `settled` has what was integrated for each request.
pub fn rule_for_density(
  settled: [(Sample, Target)],
  requests: [Request],
  range: Edges,
  ends: Ends,
  tolerance: F64,
) -> Rule {
  total = settled.sum(((sample, _)) => sample.total_weight)
  var bands = List<Band>()
  for k, (sample, target) in settled {
    request = Request { ..requests[k], share: sample.total_weight / total }
    bands.push(largest_rule(sample, target, request))
  }

  join(bands, range, ends, tolerance, total)
}
