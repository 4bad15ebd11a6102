// One band of a rule, and the search for the largest one that passes verification.

import ./clusters { repair_clusters }
import ./conversion { Conversion }
import ./conversion_spec { is_converted_band }
import ./edges { Edges }
import ./ends { Ends }
import ./jacobi { Point }
import ./moments { Target }
import ./polynomials { Polynomials }
import ./problem { Problem }
import ./request { Request, is_well_formed, target_of }
import ./sample { Sample, shares }

// Why a rule, or one of its bands, has the size that it has.
pub type Outcome =
  // It has as many nodes as were asked for.
  | as_requested
  // The sample has no more distinct values than that. They're the nodes, so every average is exact.
  | whole_sample
  // Rounding broke each larger rule.
  | limited_by_rounding
  // The density's higher moments are infinite, or couldn't be computed to the tolerance.
  | limited_by_density

// `low` and `high` are the band's edges, and `ends` says which of them are fixed. It has `count` of
// the rule's nodes, whose weights add up to `share`, and was verified on polynomials up to
// `degree`.
pub type Band {
  pub readonly low: F64,
  pub readonly high: F64,
  pub readonly share: F64,
  pub readonly count: Size,
  pub readonly degree: Size,
  pub readonly outcome: Outcome,
  pub readonly ends: Ends,
  internal readonly points: List<Point>,
  // How much farther conversions may move a node by rounding, before `degree` is in doubt.
  internal readonly leeway: F64,
}
  claim @count > 0 and @points.size == @count
  claim every k in 1..@points.size { @points[k - 1].at < @points[k].at }
  claim every point in @points { point.at.is_finite() and @low <= point.at <= @high }
  claim every point in @points { point.weight.is_finite() and point.weight > 0.0 }
  claim if @ends.fixes_low { @points[0].at == @low }
  claim if @ends.fixes_high { @points[@count - 1].at == @high }
  claim match @outcome {
    :whole_sample => @degree == gaussian_degree(@count, :neither)
    :as_requested => @degree == gaussian_degree(@count, @ends)
    :limited_by_rounding | :limited_by_density => @degree == gaussian_degree(@count, @ends)
      or (@degree == 0 and @count == if @ends is :both { 2 } else { 1 })
  }

pub spec fn gaussian_degree(size: Int, ends: Ends) -> Int {
  match ends {
    :neither => 2 * size - 1
    :low | :high => 2 * size - 2
    :both => 2 * size - 3
  }
}

// True if the band is the one that was asked for and has no more nodes, and its label is truthful.
pub spec fn answers(band: Band, request: Request) -> Bool {
  full_degree = gaussian_degree(request.count, request.ends)
  (band.low, band.high, band.ends) == (request.edges.low, request.edges.high, request.ends)
    and identical(band.share, request.share)
    and (every point in band.points { request.low <= point.at <= request.high })
    and band.count <= request.count
    and match band.outcome {
      :as_requested => band.count == request.count and band.degree == full_degree
      // That these are all of the sample's values is claimed where those are known.
      :whole_sample =>
        band.points[0].at == request.low and band.points[band.count - 1].at == request.high
      :limited_by_rounding | :limited_by_density => band.degree < full_degree
    }
}

// Returns the same band in other units.
internal fn Band.converted(self, conversion: Conversion) -> Band {
  claim succeeds or fails Problem.overflow or fails Problem.nodes_collide
  claim if succeeds {
    is_converted_band(result, self, conversion.scale, conversion.shift)
  }

  Edges { low, high } = conversion.edges(@low, @high)
  points = conversion.points(@points)
  if not points.all(point => point.at.is_finite()) { fail Problem.overflow }
  if not (every k in 1..points.size { points[k - 1].at < points[k].at }) {
    fail Problem.nodes_collide
  }

  leeway = conversion.leeway(@leeway, @points)
  Band { ..self, low, high, ends: conversion.ends(@ends), points, leeway }
}

// Returns whether the conversion would put a node on this edge that isn't on it now.
internal fn Band.lands_on(self, edge: F64, conversion: Conversion) -> Bool {
  @points.any(point => point.at != edge and conversion.place(point.at) == conversion.place(edge))
}

// Returns the largest rule that reproduces the sample's own moments.
pub fn band_for_sample(sample: Sample, request: Request) -> Band {
  require request.count >= request.ends.fewest_nodes()
  claim succeeds or fails Problem.nothing_verified
  claim if succeeds {
    answers(result, request)
      and result.outcome is :as_requested | :limited_by_rounding
      and is_largest_verified(result, sample, target_of(sample, request), request)
  }

  largest_rule(sample, target_of(sample, request), request)
}

// Returns the band that has a node for each of a sample's points.
internal fn whole_band(points: [Point], request: Request) -> Band {
  // If this function were `pub`, every importer would have to prove this again.
  proved require is_well_formed(points, points.size, request) and request.fits_edges()

  Band {
    low: request.edges.low,
    high: request.edges.high,
    share: request.share,
    count: points.size,
    degree: 2 * points.size - 1,
    outcome: :whole_sample,
    ends: request.ends,
    points,
    // Its nodes are the values themselves, however those are rounded.
    leeway: F64.infinity(),
  }
}

// Returns the largest rule that meets the target, with no more nodes than were requested.
pub fn largest_rule(sample: Sample, target: Target, request: Request) -> Band {
  require request.count >= request.ends.fewest_nodes() and request.fits_edges()
  claim succeeds or fails Problem.nothing_verified
  claim if succeeds {
    answers(result, request) and result.outcome is not :whole_sample
  }

  // The density is only blamed if the target has too few moments for any better rule, and rounding
  // only if it has enough for one.
  claim if succeeds and result.outcome is not :as_requested {
    (result.outcome is :limited_by_rounding)
      == any size in request.ends.fewest_nodes()..request.count + 1 {
        result.degree < gaussian_degree(size, request.ends) <= target.degree()
      }
  }

  claim if succeeds {
    is_largest_verified(result, sample, target, request)
  } else {
    every size in 0..request.count + 1 { not would_pass(size, sample, target, request) }
  }

  Request { count, ends, edges, share, .. } = request
  attempts = attempts_up_to(target.degree(), count, ends)
  (best_size, best_degree) = attempts[0]
  polynomials = Polynomials.new(sample, target.frame, Request { ..request, count: best_size })
  for tried, (size, degree) in attempts {
    invariant every k in 0..tried {
      (larger, needed) = attempts[k]
      if needed == gaussian_degree(larger, ends) { not would_pass(larger, sample, target, request) }
    }

    points = candidate(size, polynomials, sample, target, request) else continue
    if not is_well_formed(points, size, request) { continue }

    // The very weights that are returned are judged, since a rare band's may have underflowed.
    within_band = shares(points, share)
    if not target.is_met(within_band, degree) or not sample.is_interlaced_by(within_band) {
      continue
    }

    prove every larger in 0..count + 1 {
      if would_pass(larger, sample, target, request) { gaussian_degree(larger, ends) <= degree }
    }

    return Band {
      low: edges.low,
      high: edges.high,
      share,
      count: size,
      degree,
      outcome: if degree < best_degree {
        :limited_by_rounding
      } else if degree < ends.degree(count) {
        :limited_by_density
      } else {
        :as_requested
      },
      ends,
      points,
      leeway: target.leeway(points, degree, edges.low.is_finite() and edges.high.is_finite()),
    }
  }

  fail Problem.nothing_verified
}

// True if the points, whose weights add up to `share`, have the band's moments and interlace its
// data.
spec fn is_verified(
  points: [Point],
  share: F64,
  degree: Size,
  sample: Sample,
  target: Target,
) -> Bool {
  within_band = points.map(point => Point { at: point.at, weight: point.weight / share })
  points.size <= Size.max_items()
    and target.is_met(within_band, degree)
    and sample.is_interlaced_by(within_band)
}

// True if the band's own nodes and weights pass verification, and no better rule would have.
pub spec fn is_largest_verified(
  band: Band,
  sample: Sample,
  target: Target,
  request: Request,
) -> Bool {
  opaque

  is_verified(band.points, band.share, band.degree, sample, target)
    and every size in 0..request.count + 1 {
      if would_pass(size, sample, target, request) {
        size <= band.count and gaussian_degree(size, request.ends) <= band.degree
      }
    }
}

// True if the rule of this size can be built, and passes verification at its full degree.
pub spec fn would_pass(size: Int, sample: Sample, target: Target, request: Request) -> Bool {
  degree = gaussian_degree(size, request.ends)
  if not (request.ends.fewest_nodes() <= size <= request.count) or degree > target.degree() {
    return false
  }

  attempts = attempts_up_to(target.degree(), request.count, request.ends)
  (best_size, _) = attempts.first() else return false
  polynomials = Polynomials.new(sample, target.frame, Request { ..request, count: best_size })
  candidate(size, polynomials, sample, target, request) is some(points)
    and is_well_formed(points, size, request)
    and is_verified(points, request.share, degree, sample, target)
}

// Lists each size with the degree that it has to reach, best first. The last resort is only right
// for a constant, and is for data whose mean doesn't exist or is too far from any F64.
fn attempts_up_to(max_degree: Size, count: Size, ends: Ends) -> List<(Size, Size)> {
  require count >= ends.fewest_nodes()
  claim result.size > 0
  claim every (size, degree) in result {
    ends.fewest_nodes() <= size <= count
      and (degree == gaussian_degree(size, ends) or (degree == 0 and size == ends.fewest_nodes()))
  }

  claim every (_, degree) in result { degree <= max_degree }
  claim every j in 0..result.size {
    every i in 0..j { result[i].1 >= result[j].1 }
  }

  claim every size in ends.fewest_nodes()..count + 1 {
    if gaussian_degree(size, ends) <= max_degree {
      any attempt in result {
        attempt.0 == size and attempt.1 == gaussian_degree(size, ends)
      }
    }
  }

  var attempts = List<(Size, Size)>()
  for size in reverse ends.fewest_nodes()..count + 1 {
    invariant every (_, degree) in attempts { degree >= gaussian_degree(size, ends) }

    if ends.degree(size) <= max_degree { attempts.push((size, ends.degree(size))) }
  }

  attempts.push((ends.fewest_nodes(), 0))
  attempts
}

// Returns the rule of this size for the search to verify. Its weights add up to the band's share.
fn candidate(
  size: Size,
  polynomials: Polynomials,
  sample: Sample,
  target: Target,
  request: Request,
) -> List<Point>? {
  var points = try repair_clusters(try polynomials.rule(size), sample, target, request)
  for edit point in points { point.weight *= request.share }
  points
}
