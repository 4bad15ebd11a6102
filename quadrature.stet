// Builds a few nodes and weights that reproduce the moments of a large sample or a density, so that
// a costly model needs only a handful of runs to give nearly the same average. Such a rule can be
// cut at the model's thresholds, converted to other units, or combined with others in a sparse
// grid.

pub module

import ./core/band
import ./core/conversion { Conversion, converted }
import ./core/conversion_spec { is_converted, keeps_off_cuts }
import ./core/cuts { Cuts }
import ./core/density_bands { Integrator }
import ./core/density_rule { nodes_stay_off, rule_for_density, stays_off }
import ./core/edges { Edges }
import ./core/ends
import ./core/grid { is_in_range }
import ./core/problem
import ./core/rule { points_of }
import ./core/sample {
  Sample, first_appearances, has_value, is_sample, is_significant, is_support,
  no_more_than_distinct,
}
import ./core/sample_rule { keeps_bands_of, rule_for_sample }

pub type Band = band.Band
pub type Ends = ends.Ends
pub type Grid = grid.Grid
pub type Outcome = band.Outcome
pub type Problem = problem.Problem
pub type Rule = rule.Rule

pub data Options {
  // The ends of the range that have to be nodes. They count toward the number of nodes.
  ends: Ends = :neither,
  // How far a rule's moments may be from the data's, as a share of their size.
  tolerance: F64 = 1e-9,
  // For a density: places inside its range where it's infinite, or has a very narrow peak.
  breaks: List<F64> = [],
  // For a density: how often each band may be subdivided, at about 100 evaluations each. One that's
  // noisy would otherwise be subdivided forever.
  max_splits: Int = 100_000,
  // Places where the model may jump or kink. Each band between them gets a rule of its own.
  cuts: List<F64> = [],
}

// Returns the Gaussian rule of `count` nodes for values that all count the same.
pub fn from_sample(values: [F64], count: Int, options: Options = Options {}) -> Rule fails Problem {
  claim if succeeds {
    result.answers(count, options.ends)
      and fits_sample(result, values, List.filled(values.size, 1.0))
  }

  // No value is left out of the range, or of a whole sample.
  claim if succeeds {
    every x in values {
      result.low <= x <= result.high
        and if result.outcome is :whole_sample {
          any node in result.nodes { node == x }
        }
    }
  }

  claim if is_request(count, options)
      and values.size > 0
      and (every x in values { x.is_finite() })
      and (options.cuts.size == 0
        or count >= band_count(values, List.filled(values.size, 1.0), options.cuts)) {
    succeeds or fails Problem.nothing_verified
  } else {
    fails
  }

  // The other claims of `from_weighted_sample` hold here too.
  claim if succeeds {
    identical(result, from_weighted_sample(values, List.filled(values.size, 1.0), count, options))
  }

  from_weighted_sample(values, List.filled(values.size, 1.0), count, options)
}

// Returns the Gaussian rule of `count` nodes for a weighted sample. The values may come in any
// order and may repeat, and those whose weight is 0 are left out.
pub fn from_weighted_sample(
  values: [F64],
  weights: [F64],
  count: Int,
  options: Options = Options {},
) -> Rule fails Problem {
  claim if succeeds {
    result.answers(count, options.ends) and fits_sample(result, values, weights)
  }

  claim if is_request(count, options)
      and is_sample(values, weights)
      and (options.cuts.size == 0 or count >= band_count(values, weights, options.cuts)) {
    succeeds or fails Problem.nothing_verified
  } else {
    fails
  }

  // No node strays from its band, and no band goes without one.
  claim if succeeds {
    places = Sample.new(values, weights).places()
    is_support(places, values, weights) and keeps_bands_of(result, places, options.cuts)
  }

  claim if succeeds and options.cuts.size == 0 { result.bands.size == 1 }

  claim if succeeds { result.tolerance == options.tolerance }

  // By the claims of `rule_for_sample`, each band is then verified against the caller's sample and
  // at the caller's tolerance, and no larger one would have been.
  claim if succeeds {
    (sample, cuts) = (Sample.new(values, weights), Cuts.new(options.cuts))
    identical(result, rule_for_sample(sample, cuts, count, options.ends, options.tolerance))
  }

  claim if succeeds and result.outcome is :whole_sample {
    identical(points_of(result), Sample.new(values, weights).points)
  }

  // A sample with few enough values always gets its rule.
  claim if is_request(count, options)
      and is_sample(values, weights)
      and first_appearances(values).size <= count {
    succeeds and result.outcome is :whole_sample
  }

  // `rule_for_sample` tests this as it runs, but a whole sample's proof doesn't rest on that test.
  claim before rule_for_sample(sample: given) {
    given.low().is_finite() and given.high().is_finite()
  }

  check_request(count, options)
  cuts = Cuts.new(options.cuts)
  sample = Sample.new(values, weights)
  proof no_more_than_distinct(sample.points, values)
  built = rule_for_sample(sample, cuts, count, options.ends, options.tolerance)
  prove if built.outcome is :whole_sample { identical(built.nodes, sample.places()) }
  built
}

fn band_count(values: [F64], weights: [F64], places: [F64]) -> Int {
  Cuts.new(places).divide_sample(Sample.new(values, weights)).size
}

// True if the rule's range is that of the values that have weight, it has no more nodes than there
// are distinct values, and a whole sample's nodes are those values.
spec fn fits_sample(built: Rule, values: [F64], weights: [F64]) -> Bool {
  values.size == weights.size
    and has_value(values, weights, built.low)
    and has_value(values, weights, built.high)
    and (every k, x in values {
      if is_significant(weights[k], weights) { built.low <= x <= built.high }
    })
    and built.outcome is not :limited_by_density
    and built.nodes.size <= first_appearances(values).size
    and if built.outcome is :whole_sample { is_support(built.nodes, values, weights) }
}

// Returns the Gaussian rule of `count` nodes for a density from `low` to `high`, which may be
// infinite. Its integral needn't be 1, and it may grow without limit at the ends, at 0, at the
// breaks and at the cuts, where it isn't evaluated.
pub fn from_density<E>(
  density: fn(F64) -> F64 fails E,
  low: F64,
  high: F64,
  count: Int,
  options: Options = Options {},
) -> Rule fails Problem | E {
  claim if succeeds {
    result.answers(count, options.ends) and result.outcome is not :whole_sample
  }

  claim if succeeds { result.low == low and result.high == high }
  claim if succeeds { result.tolerance == options.tolerance }
  claim if succeeds { stays_off(result, options.cuts) }
  claim if succeeds and options.cuts.size == 0 { result.bands.size == 1 }
  claim if succeeds {
    is_request(count, options) and is_density_request(low, high, count, options)
  }

  check_request(count, options)
  if count > options.max_splits { fail Problem.too_many_nodes }
  if not (low < high) { fail Problem.bad_range }
  if options.ends.fixes_low and not low.is_finite() { fail Problem.infinite_end }
  if options.ends.fixes_high and not high.is_finite() { fail Problem.infinite_end }
  if options.breaks.find_where(x => x.is_nan()) is some(at) { fail Problem.bad_break(at) }

  (cuts, range) = (Cuts.new(options.cuts), Edges { low, high })
  integrator = Integrator.new(range, cuts.places, options.breaks, options.max_splits, density)
  bands = integrator.with_weight(cuts.divide_range(range), density)
  requests = cuts.requests_for(bands, range, count, options.ends, options.tolerance)
  settled = integrator.settle_each(requests, density)
  built = rule_for_density(settled, requests, range, options.ends, options.tolerance)
  proof nodes_stay_off(built, settled, requests, cuts.places)
  built
}

// Returns the rule for scale * x + shift. Each node keeps its weight, and the total weight is the
// same, even for a density. A negative scale reverses the order of the nodes and of the bands.
pub fn convert(original: Rule, scale: F64, shift: F64) -> Rule fails Problem {
  claim if succeeds { is_converted(result, original, scale, shift) }

  // Rounding never puts a node on a cut beside it, where the model may jump.
  claim if succeeds { keeps_off_cuts(original, scale, shift) }

  claim if not scale.is_finite() {
    fails Problem.bad_scale
  } else if not shift.is_finite() {
    fails Problem.bad_shift
  } else {
    succeeds or fails Problem.overflow or fails Problem.nodes_collide or fails Problem.too_coarse
  }

  converted(original, Conversion.new(scale, shift))
}

// Returns a grid for independent inputs, with one coordinate for each rule, that's right for every
// polynomial whose total degree is at most `degree`, within each combination of their bands. Each
// rule has to reach that degree, or be its whole sample.
pub fn sparse_grid(rules: [Rule], degree: Int) -> Grid fails Problem {
  claim succeeds
    == (rules.size > 0
      and degree >= 0
      and every input in rules { input.degree >= degree or input.outcome is :whole_sample })

  claim if succeeds { result.degree == degree }
  claim if succeeds {
    every point in result.points { is_in_range(point, rules) }
  }

  if rules.is_empty() { fail Problem.no_inputs }
  if degree < 0 { fail Problem.bad_degree }
  if rules.find_where(input => not input.reaches(degree)) is some(at) {
    fail Problem.rule_too_small(at)
  }

  grid.combine(rules, degree)
}

internal spec fn is_request(count: Int, options: Options) -> Bool {
  count >= (if options.ends is :both { 2 } else { 1 })
    and 0.0 < options.tolerance < 1.0
    and (every x in options.cuts { not x.is_nan() })
}

// What a density's request needs beyond that.
internal spec fn is_density_request(low: F64, high: F64, count: Int, options: Options) -> Bool {
  low < high
    and (low.is_finite() or options.ends is :neither | :high)
    and (high.is_finite() or options.ends is :neither | :low)
    and (every x in options.breaks { not x.is_nan() })
    and count <= options.max_splits
}

fn check_request(count: Int, options: Options) {
  // With cuts, the count is judged once the bands are known, so as to say how many are needed.
  if options.cuts.is_empty() and count < options.ends.fewest_nodes() { fail Problem.too_few_nodes }
  if not (0.0 < options.tolerance < 1.0) { fail Problem.bad_tolerance }
}
