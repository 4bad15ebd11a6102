// What's asked of one band's rule.

import ./edges { Edges }
import ./ends { Ends }
import ./jacobi { Point }
import ./moments { Target }
import ./sample { Sample, frame_of }

// The band that's wanted: how many nodes, in what range, and which of its ends are among them. That
// range stops short of an edge that no node may lie on.
pub data Request {
  count: Size,
  ends: Ends,
  low: F64,
  high: F64,
  tolerance: F64,
  edges: Edges,
  share: F64 = 1.0,
}

pub fn Request.uncut(count: Size, ends: Ends, low: F64, high: F64, tolerance: F64) -> Request {
  Request { count, ends, low, high, tolerance, edges: Edges { low, high } }
}

internal fn Request.fits_edges(self) -> Bool {
  (if @ends.fixes_low { @edges.low == @low } else { @edges.low <= @low })
    and (if @ends.fixes_high { @high == @edges.high } else { @high <= @edges.high })
}

// Returns the sample's moments that the requested rule has to match.
pub fn target_of(sample: Sample, request: Request) -> Target {
  Target.new(sample.points, frame_of(sample), request.ends.degree(request.count), request.tolerance)
}

internal fn is_well_formed(points: [Point], size: Size, request: Request) -> Bool {
  Request { ends, low, high, .. } = request
  if points.size != size or size == 0 { return false }
  if ends.fixes_low and points[0].at != low { return false }
  if ends.fixes_high and points[size - 1].at != high { return false }
  if not points.all(point => point.at.is_finite() and point.weight.is_finite()) { return false }

  points.all(point => low <= point.at <= high and point.weight > 0.0)
    and every k in 1..size { points[k - 1].at < points[k].at }
}
