// What the search promises of the band that it returns.

part of search

// True if the band is the one that was asked for and has no more nodes, and its label is truthful.
pub spec fn answers(band: Band, request: Request) -> Bool {
  full_degree = gaussian_degree(request.count, request.ends)
  (band.low, band.high, band.ends) == (request.edges.low, request.edges.high, request.ends)
    and identical(band.share, request.share)
    and (every point in band.points { request.low <= point.at <= request.high })
    and band.count <= request.count
    and match band.outcome {
      :as_requested => band.count == request.count and band.degree == full_degree
      // That these are all of the sample's values is claimed where those are known.
      :whole_sample =>
        band.points[0].at == request.low and band.points[band.count - 1].at == request.high
      :limited_by_rounding | :limited_by_density => band.degree < full_degree
    }
}

// True if the band's own nodes and weights pass verification, and no better rule would have.
pub spec fn is_largest_verified(
  band: Band,
  sample: Sample,
  target: Target,
  request: Request,
) -> Bool {
  opaque

  is_verified(band.points, band.share, band.degree, sample, target)
    and every size in 0..request.count + 1 {
      if would_pass(size, sample, target, request) {
        size <= band.count and gaussian_degree(size, request.ends) <= band.degree
      }
    }
}

// True if the rule of this size can be built, and passes verification at its full degree.
pub spec fn would_pass(size: Int, sample: Sample, target: Target, request: Request) -> Bool {
  degree = gaussian_degree(size, request.ends)
  if not (request.ends.fewest_nodes() <= size <= request.count) or degree > target.degree() {
    return false
  }

  attempts = attempts_up_to(target.degree(), request.count, request.ends)
  (best_size, _) = attempts.first() else return false
  polynomials = Polynomials.new(sample, target.frame, Request { ..request, count: best_size })
  candidate(size, polynomials, sample, target, request) is some(points)
    and is_well_formed(points, size, request)
    and is_verified(points, request.share, degree, sample, target)
}

// True if the points, whose weights add up to `share`, have the band's moments and interlace its
// data.
spec fn is_verified(
  points: [Point],
  share: F64,
  degree: Size,
  sample: Sample,
  target: Target,
) -> Bool {
  within_band = points.map(point => Point { at: point.at, weight: point.weight / share })
  points.size <= Size.max_items()
    and target.is_met(within_band, degree)
    and sample.is_interlaced_by(within_band)
}
