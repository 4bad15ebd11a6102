// Builds a few nodes and weights that reproduce the moments of a large sample, so that a costly
// model needs only a handful of runs to give nearly the same average.

pub module

import ./core/ends
import ./core/frame { Frame }
import ./core/moments { Target }
import ./core/problem
import ./core/rule { Request }
import ./core/sample { Sample, median }

pub type Ends = ends.Ends
pub type Outcome = rule.Outcome
pub type Problem = problem.Problem
pub type Rule = rule.Rule

pub data Options {
  // The ends of the range that have to be nodes. They count toward the number of nodes.
  ends: Ends = :neither,
  // How far a rule's moments may be from the data's, as a share of their size.
  tolerance: F64 = 1e-9,
}

// Returns the Gaussian rule of `count` nodes for values that all count the same.
pub fn from_sample(values: [F64], count: Int, options: Options = Options {}) -> Rule
    fails problem.Problem {
  from_weighted_sample(values, List.filled(values.size, 1.0), count, options)
}

// Returns the Gaussian rule of `count` nodes for a weighted sample. The values may come in any
// order and may repeat, and those whose weight is 0 are left out.
pub fn from_weighted_sample(
  values: [F64],
  weights: [F64],
  count: Int,
  options: Options = Options {},
) -> Rule fails problem.Problem {
  check_request(count, options)
  sample = Sample.new(values, weights)
  if sample.points.size <= count { return rule.whole_sample(sample, options.ends) }

  frame = Frame.new(sample.low(), median(sample.points), sample.high())
  target = Target.new(sample.points, frame, options.ends.degree(count), options.tolerance)
  request = Request { count, ends: options.ends, low: sample.low(), high: sample.high() }
  rule.largest_rule(sample, target, request)
}

fn check_request(count: Int, options: Options) {
  if count < options.ends.fewest_nodes() { fail Problem.too_few_nodes }
  if not (0.0 < options.tolerance < 1.0) { fail Problem.bad_tolerance }
}
