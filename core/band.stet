// One band of a rule: the nodes between two neighboring cuts, and how far they can be trusted.

import ./edges { Edges }
import ./ends { Ends }
import ./jacobi { Point }
import ./request { Request, is_well_formed }

// Why a rule, or one of its bands, has the size that it has.
pub type Outcome =
  // It has as many nodes as were asked for.
  | as_requested
  // The sample has no more distinct values than that. They're the nodes, so every average is exact.
  | whole_sample
  // Rounding broke each larger rule.
  | limited_by_rounding
  // The density's higher moments are infinite, or couldn't be computed to the tolerance.
  | limited_by_density

// `low` and `high` are the band's edges, and `ends` says which of them are fixed. It has `count` of
// the rule's nodes, whose weights add up to `share`, and was verified on polynomials up to
// `degree`.
pub type Band {
  pub readonly low: F64,
  pub readonly high: F64,
  pub readonly share: F64,
  pub readonly count: Size,
  pub readonly degree: Size,
  pub readonly outcome: Outcome,
  pub readonly ends: Ends,
  internal readonly points: List<Point>,
  // How much farther conversions may move a node by rounding, before `degree` is in doubt.
  internal readonly leeway: F64,
}
  claim @count > 0 and @points.size == @count
  claim are_nodes_within(@points, @low, @high, @ends)
  claim is_degree_for(@degree, @count, @ends, @outcome)

// True if the places strictly increase between `low` and `high` and include the fixed ends, and
// each has a positive weight.
spec fn are_nodes_within(points: [Point], low: F64, high: F64, ends: Ends) -> Bool {
  points.size > 0
    and (every k in 1..points.size { points[k - 1].at < points[k].at })
    and (every point in points { point.at.is_finite() and low <= point.at <= high })
    and (every point in points { point.weight.is_finite() and point.weight > 0.0 })
    and (if ends.fixes_low { points[0].at == low })
    and (if ends.fixes_high { points[points.size - 1].at == high })
}

// True if a band of this many nodes may report the degree.
spec fn is_degree_for(degree: Int, count: Int, ends: Ends, outcome: Outcome) -> Bool {
  match outcome {
    :whole_sample => degree == gaussian_degree(count, :neither)
    :as_requested => degree == gaussian_degree(count, ends)
    :limited_by_rounding | :limited_by_density => degree == gaussian_degree(count, ends)
      or (degree == 0 and count == if ends is :both { 2 } else { 1 })
  }
}

pub spec fn gaussian_degree(size: Int, ends: Ends) -> Int {
  match ends {
    :neither => 2 * size - 1
    :low | :high => 2 * size - 2
    :both => 2 * size - 3
  }
}

// If this were `pub`, every importer would have to prove its requirements again.
internal fn Band.new(
  take points: List<Point>,
  edges: Edges,
  ends: Ends,
  share: F64,
  degree: Size,
  outcome: Outcome,
  leeway: F64,
) -> Band {
  proved require are_nodes_within(points, edges.low, edges.high, ends)
  proved require is_degree_for(degree, points.size, ends, outcome)

  Edges { low, high } = edges
  Band { low, high, share, count: points.size, degree, outcome, ends, points, leeway }
}

// Returns the band that has a node for each of a sample's points.
internal fn whole_band(points: [Point], request: Request) -> Band {
  proved require is_well_formed(points, points.size, request) and request.fits_edges()

  // Its nodes are the values themselves, however those are rounded, so its leeway has no limit.
  Request { edges, ends, share, .. } = request
  Band.new(points, edges, ends, share, 2 * points.size - 1, :whole_sample, F64.infinity())
}
