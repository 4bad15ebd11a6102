// The search for a band's largest rule that passes verification.

part search_spec

import ./band { Band, Outcome, gaussian_degree }
import ./clusters { repair_clusters }
import ./ends { Ends }
import ./jacobi { Point }
import ./moments { Target }
import ./polynomials { Polynomials }
import ./problem { Problem }
import ./request { Request, is_well_formed, target_of }
import ./sample { Sample, with_weights_divided }

// Returns the largest rule that reproduces the sample's own moments.
pub fn band_for_sample(sample: Sample, request: Request) -> Band {
  require request.count >= request.ends.fewest_nodes()
  claim succeeds or fails Problem.nothing_verified
  claim if succeeds {
    answers(result, request)
      and result.outcome is :as_requested | :limited_by_rounding
      and is_largest_verified(result, sample, target_of(sample, request), request)
  }

  largest_rule(sample, target_of(sample, request), request)
}

// Returns the largest rule that meets the target, with no more nodes than were requested.
pub fn largest_rule(sample: Sample, target: Target, request: Request) -> Band {
  require request.count >= request.ends.fewest_nodes() and request.fits_edges()
  claim succeeds or fails Problem.nothing_verified
  claim if succeeds {
    answers(result, request) and result.outcome is not :whole_sample
  }

  // The density is only blamed if the target has too few moments for any better rule, and rounding
  // only if it has enough for one.
  claim if succeeds and result.outcome is not :as_requested {
    (result.outcome is :limited_by_rounding)
      == any size in request.ends.fewest_nodes()..request.count + 1 {
        result.degree < gaussian_degree(size, request.ends) <= target.degree()
      }
  }

  claim if succeeds {
    is_largest_verified(result, sample, target, request)
  } else {
    every size in 0..request.count + 1 { not would_pass(size, sample, target, request) }
  }

  Request { count, ends, edges, share, .. } = request
  attempts = attempts_up_to(target.degree(), count, ends)
  (best_size, best_degree) = attempts[0]
  polynomials = Polynomials.new(sample, target.frame, Request { ..request, count: best_size })
  for tried, (size, degree) in attempts {
    invariant every k in 0..tried {
      (larger, needed) = attempts[k]
      if needed == gaussian_degree(larger, ends) { not would_pass(larger, sample, target, request) }
    }

    points = candidate(size, polynomials, sample, target, request) else continue
    if not is_well_formed(points, size, request) { continue }

    // The very weights that are returned are judged, since a rare band's may have underflowed.
    within_band = with_weights_divided(points, share)
    if not target.is_met(within_band, degree) or not sample.is_interlaced_by(within_band) {
      continue
    }

    prove every larger in 0..count + 1 {
      if would_pass(larger, sample, target, request) { gaussian_degree(larger, ends) <= degree }
    }

    outcome: Outcome = if degree < best_degree {
      :limited_by_rounding
    } else if degree < ends.degree(count) {
      :limited_by_density
    } else {
      :as_requested
    }

    leeway = target.leeway(points, degree, edges.low.is_finite() and edges.high.is_finite())
    return Band.new(points, edges, ends, share, degree, outcome, leeway)
  }

  fail Problem.nothing_verified
}

// Lists each size with the degree that it has to reach, best first. The last resort is only right
// for a constant, and is for data whose mean doesn't exist or is too far from any F64.
fn attempts_up_to(max_degree: Size, count: Size, ends: Ends) -> List<(Size, Size)> {
  require count >= ends.fewest_nodes()
  claim result.size > 0
  claim every (size, degree) in result {
    ends.fewest_nodes() <= size <= count
      and (degree == gaussian_degree(size, ends) or (degree == 0 and size == ends.fewest_nodes()))
  }

  claim every (_, degree) in result { degree <= max_degree }
  claim every j in 0..result.size {
    every i in 0..j { result[i].1 >= result[j].1 }
  }

  claim every size in ends.fewest_nodes()..count + 1 {
    if gaussian_degree(size, ends) <= max_degree {
      any attempt in result {
        attempt.0 == size and attempt.1 == gaussian_degree(size, ends)
      }
    }
  }

  var attempts = List<(Size, Size)>()
  for size in reverse ends.fewest_nodes()..count + 1 {
    invariant every (_, degree) in attempts { degree >= gaussian_degree(size, ends) }

    if ends.degree(size) <= max_degree { attempts.push((size, ends.degree(size))) }
  }

  attempts.push((ends.fewest_nodes(), 0))
  attempts
}

// Returns the rule of this size for the search to verify. Its weights add up to the band's share.
fn candidate(
  size: Size,
  polynomials: Polynomials,
  sample: Sample,
  target: Target,
  request: Request,
) -> List<Point>? {
  var points = try repair_clusters(try polynomials.rule(size), sample, target, request)
  for edit point in points { point.weight *= request.share }
  points
}
