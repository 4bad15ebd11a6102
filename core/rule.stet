// A one-dimensional rule, and the search for the largest one that passes verification.

import ./ends { Ends, pin }
import ./frame { Frame }
import ./jacobi { Point, Step, gaussian_points }
import ./moments { Target }
import ./orthogonal { recurrence }
import ./problem { Problem }
import ./sample { Sample, median }

// Why a rule has the size that it has.
pub type Outcome =
  // It has as many nodes as were asked for.
  | as_requested
  // The sample has no more distinct values than that. They're the nodes, so every average is exact.
  | whole_sample
  // Rounding broke each larger rule.
  | limited_by_rounding
  // The density's higher moments are infinite, or couldn't be computed to the tolerance.
  | limited_by_density

// The weights add up to 1, and the rule was verified on polynomials up to `degree`. `low` and
// `high` are the data's range, and `total_weight` is the sum of the sample's weights, or the
// density's integral.
pub type Rule {
  pub readonly nodes: List<F64>,
  pub readonly weights: List<F64>,
  pub readonly degree: Size,
  pub readonly outcome: Outcome,
  pub readonly ends: Ends,
  pub readonly tolerance: F64,
  pub readonly low: F64,
  pub readonly high: F64,
  pub readonly total_weight: F64,
}
  claim @nodes.size > 0 and @weights.size == @nodes.size
  claim every k in 1..@nodes.size { @nodes[k - 1] < @nodes[k] }
  claim every node in @nodes { node.is_finite() and @low <= node <= @high }
  claim every weight in @weights { weight.is_finite() and weight > 0.0 }
  claim if @ends.fixes_low { @nodes[0] == @low }
  claim if @ends.fixes_high { @nodes[@nodes.size - 1] == @high }
  claim match @outcome {
    :whole_sample => @degree == gaussian_degree(@nodes.size, :neither)
    :as_requested => @degree == gaussian_degree(@nodes.size, @ends)
    :limited_by_rounding | :limited_by_density => @degree == gaussian_degree(@nodes.size, @ends)
      or (@degree == 0 and @nodes.size == if @ends is :both { 2 } else { 1 })
  }

spec fn gaussian_degree(size: Int, ends: Ends) -> Int {
  match ends {
    :neither => 2 * size - 1
    :low | :high => 2 * size - 2
    :both => 2 * size - 3
  }
}

// True if the rule has the ends that were asked for and no more nodes, and its label is truthful.
pub spec fn Rule.answers(self, count: Int, ends: Ends) -> Bool {
  full_degree = gaussian_degree(count, ends)
  @ends == ends and @nodes.size <= count and match @outcome {
    :as_requested => @nodes.size == count and @degree == full_degree
    // That these are all of the sample's values is claimed where those are known, by `fits_sample`.
    :whole_sample => @nodes[0] == @low and @nodes[@nodes.size - 1] == @high
    :limited_by_rounding | :limited_by_density => @degree < full_degree
  }
}

pub spec fn points_of(rule: Rule) -> [Point] {
  range_list(0, rule.nodes.size).map(k => Point { at: rule.nodes[k], weight: rule.weights[k] })
}

// Returns whether the rule is right for every polynomial of this degree.
pub fn Rule.reaches(self, degree: Int) -> Bool { degree <= @degree or @outcome is :whole_sample }

// Returns the model's weighted average. It's called once at each node, in order.
pub fn Rule.mean<E>(self, model: fn(F64) -> F64 fails E) -> F64 fails E {
  var mean = 0.0
  for k, node in @nodes { mean += @weights[k] * model(node) }
  mean
}

// Returns the model's weighted sum, with the weights as they were given.
pub fn Rule.integral<E>(self, model: fn(F64) -> F64 fails E) -> F64 fails E {
  @total_weight * @mean(model)
}

// The rule that's wanted: how many nodes, in what range, and which of its ends are among them.
pub data Request { count: Size, ends: Ends, low: F64, high: F64, tolerance: F64 }

pub fn rule_for_sample(sample: Sample, count: Int, ends: Ends, tolerance: F64) -> Rule {
  require count >= ends.fewest_nodes()

  // As a `proved require`, this would make every importer prove much of the package again.
  require sample.low().is_finite() and sample.high().is_finite()

  claim succeeds or (fails Problem.nothing_verified and sample.points.size > count)
  claim if succeeds {
    result.answers(count, ends) and result.nodes.size <= sample.points.size
  }

  claim if succeeds { result.outcome is not :limited_by_density }
  claim if succeeds { result.low == sample.low() and result.high == sample.high() }
  claim if succeeds {
    (result.outcome is :whole_sample) == (sample.points.size <= count)
  }

  claim if succeeds and result.outcome is :whole_sample {
    identical(points_of(result), sample.points)
  }

  claim if succeeds and result.outcome is not :whole_sample {
    target = Target.new(sample.points, frame_of(sample), ends.degree(count), tolerance)
    request = Request { count, ends, low: sample.low(), high: sample.high(), tolerance }
    is_largest_verified(result, sample, target, request)
  }

  if sample.points.size <= count { return whole_sample(sample, ends, tolerance) }

  target = Target.new(sample.points, frame_of(sample), ends.degree(count), tolerance)
  request = Request { count, ends, low: sample.low(), high: sample.high(), tolerance }
  largest_rule(sample, target, request)
}

pub fn frame_of(sample: Sample) -> Frame {
  Frame.new(sample.low(), median(sample.points), sample.high())
}

fn whole_sample(sample: Sample, ends: Ends, tolerance: F64) -> Rule {
  require sample.low().is_finite() and sample.high().is_finite()

  Rule {
    nodes: sample.points.map(point => point.at),
    weights: sample.points.map(point => point.weight),
    degree: 2 * sample.points.size - 1,
    outcome: :whole_sample,
    ends,
    tolerance,
    low: sample.low(),
    high: sample.high(),
    total_weight: sample.total_weight,
  }
}

// Returns the largest rule that meets the target, with no more nodes than were requested.
pub fn largest_rule(sample: Sample, target: Target, request: Request) -> Rule {
  require request.count >= request.ends.fewest_nodes()
  claim succeeds or fails Problem.nothing_verified
  claim if succeeds {
    result.answers(request.count, request.ends) and result.outcome is not :whole_sample
  }

  // The density is only blamed if the target has too few moments for any better rule, and rounding
  // only if it has enough for one.
  claim if succeeds and result.outcome is not :as_requested {
    (result.outcome is :limited_by_rounding)
      == any size in request.ends.fewest_nodes()..request.count + 1 {
        result.degree < gaussian_degree(size, request.ends) <= target.degree()
      }
  }

  claim if succeeds { result.low == request.low and result.high == request.high }
  claim if succeeds { identical(result.tolerance, request.tolerance) }
  claim if succeeds {
    is_largest_verified(result, sample, target, request)
  } else {
    every size in 0..request.count + 1 { not would_pass(size, sample, target, request) }
  }

  Request { count, ends, low, high, tolerance } = request
  attempts = attempts_up_to(target.degree(), count, ends)
  (best_size, best_degree) = attempts[0]
  polynomials = Polynomials.new(sample, target.frame, Request { ..request, count: best_size })
  for tried, (size, degree) in attempts {
    invariant every k in 0..tried {
      (larger, needed) = attempts[k]
      if needed == gaussian_degree(larger, ends) { not would_pass(larger, sample, target, request) }
    }

    points = polynomials.candidate(size) else continue
    if not is_well_formed(points, size, request) or not target.is_met(points, degree) { continue }
    if not sample.is_interlaced_by(points) { continue }

    prove every larger in 0..count + 1 {
      if would_pass(larger, sample, target, request) { gaussian_degree(larger, ends) <= degree }
    }

    built = Rule {
      nodes: points.map(point => point.at),
      weights: points.map(point => point.weight),
      degree,
      outcome: if degree < best_degree {
        :limited_by_rounding
      } else if degree < ends.degree(count) {
        :limited_by_density
      } else {
        :as_requested
      },
      ends,
      tolerance,
      low,
      high,
      total_weight: sample.total_weight,
    }

    // The points that were verified are the ones that are returned.
    prove identical(points_of(built), points)
    return built
  }

  fail Problem.nothing_verified
}

// True if the rule's own nodes and weights pass verification, and no better rule would have.
pub spec fn is_largest_verified(
  rule: Rule,
  sample: Sample,
  target: Target,
  request: Request,
) -> Bool {
  opaque

  target.is_met(points_of(rule), rule.degree)
    and sample.is_interlaced_by(points_of(rule))
    and every size in 0..request.count + 1 {
      if would_pass(size, sample, target, request) {
        size <= rule.nodes.size and gaussian_degree(size, request.ends) <= rule.degree
      }
    }
}

// True if the rule of this size can be built, and passes verification at its full degree.
pub spec fn would_pass(size: Int, sample: Sample, target: Target, request: Request) -> Bool {
  degree = gaussian_degree(size, request.ends)
  if not (request.ends.fewest_nodes() <= size <= request.count) or degree > target.degree() {
    return false
  }

  attempts = attempts_up_to(target.degree(), request.count, request.ends)
  (best_size, _) = attempts.first() else return false
  polynomials = Polynomials.new(sample, target.frame, Request { ..request, count: best_size })
  polynomials.candidate(size) is some(points)
    and is_well_formed(points, size, request)
    and target.is_met(points, degree)
    and sample.is_interlaced_by(points)
}

// Lists each size with the degree that it has to reach, best first. The last resort is only right
// for a constant, and is for data whose mean doesn't exist or is too far from any F64.
fn attempts_up_to(max_degree: Size, count: Size, ends: Ends) -> List<(Size, Size)> {
  require count >= ends.fewest_nodes()
  claim result.size > 0
  claim every (size, degree) in result {
    ends.fewest_nodes() <= size <= count
      and (degree == gaussian_degree(size, ends) or (degree == 0 and size == ends.fewest_nodes()))
  }

  claim every (_, degree) in result { degree <= max_degree }
  claim every j in 0..result.size {
    every i in 0..j { result[i].1 >= result[j].1 }
  }

  claim every size in ends.fewest_nodes()..count + 1 {
    if gaussian_degree(size, ends) <= max_degree {
      any attempt in result {
        attempt.0 == size and attempt.1 == gaussian_degree(size, ends)
      }
    }
  }

  var attempts = List<(Size, Size)>()
  for size in reverse ends.fewest_nodes()..count + 1 {
    invariant every (_, degree) in attempts { degree >= gaussian_degree(size, ends) }

    if ends.degree(size) <= max_degree { attempts.push((size, ends.degree(size))) }
  }

  attempts.push((ends.fewest_nodes(), 0))
  attempts
}

// The recurrence that all sizes of rule are taken from.
//
// Weight that lies exactly on a fixed end is kept out of it, and is added to that node afterward.
// The rule is the same, but a free node can no longer settle on that end, which would leave `pin`
// dividing by rounding error.
type Polynomials { steps: List<Step>, frame: Frame, request: Request, on_low: F64, on_high: F64 }

fn Polynomials.new(sample: Sample, frame: Frame, request: Request) -> Polynomials {
  points = sample.points[..]
  start = Int(request.ends.fixes_low and sample.low() == request.low)
  end = points.size - Int(request.ends.fixes_high and sample.high() == request.high)
  Polynomials {
    steps: recurrence(frame.unit_points(points[start..end]), request.count),
    frame,
    request,
    on_low: points[..start].sum(point => point.weight),
    on_high: points[end..].sum(point => point.weight),
  }
}

// Returns the rule of this size, which hasn't been verified.
fn Polynomials.candidate(self, size: Size) -> List<Point>? {
  Request { ends, low, high, .. } = @request
  steps = try pin(@steps, ends, size, @frame.to_unit(low), @frame.to_unit(high))
  var points = try gaussian_points(steps)

  // A node that has settled on the sample's last value can be rounded to just past it. It's moved
  // back before the rule is verified, so that this can't hide a larger error.
  for edit point in points { point.at = @frame.from_unit(point.at).clamp(low, high) }

  last = points.size - 1
  if ends.fixes_low {
    points[0] = Point { at: low, weight: points[0].weight + @on_low }
  }

  if ends.fixes_high {
    points[last] = Point { at: high, weight: points[last].weight + @on_high }
  }

  points
}

fn is_well_formed(points: [Point], size: Size, request: Request) -> Bool {
  Request { ends, low, high, .. } = request
  if points.size != size or size == 0 { return false }
  if ends.fixes_low and points[0].at != low { return false }
  if ends.fixes_high and points[size - 1].at != high { return false }
  if not points.all(point => point.at.is_finite() and point.weight.is_finite()) { return false }

  points.all(point => low <= point.at <= high and point.weight > 0.0)
    and every k in 1..size { points[k - 1].at < points[k].at }
}
