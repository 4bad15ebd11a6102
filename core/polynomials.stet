// A sample's orthogonal polynomials, and the rule of each size that they give.

import ./ends { pin }
import ./frame { Frame }
import ./jacobi { Point, Step, gaussian_points }
import ./orthogonal { recurrence }
import ./request { Request }
import ./sample { Sample }

// The recurrence that all sizes of rule are taken from.
//
// Weight that lies exactly on a fixed end is kept out of it, and is added to that node afterward.
// The rule is the same, but a free node can no longer settle on that end, which would leave `pin`
// dividing by rounding error.
pub type Polynomials {
  steps: List<Step>,
  frame: Frame,
  request: Request,
  on_low: F64,
  on_high: F64,
}

pub fn Polynomials.new(sample: Sample, frame: Frame, request: Request) -> Polynomials {
  points = sample.points[..]
  start = Int(request.ends.fixes_low and sample.low() == request.low)
  end = points.size - Int(request.ends.fixes_high and sample.high() == request.high)
  Polynomials {
    steps: recurrence(frame.unit_points(points[start..end]), request.count),
    frame,
    request,
    on_low: points[..start].sum(point => point.weight),
    on_high: points[end..].sum(point => point.weight),
  }
}

// Returns the rule of this size, or none if rounding keeps it from being built.
pub fn Polynomials.rule(self, size: Size) -> List<Point>? {
  Request { ends, low, high, .. } = @request
  steps = try pin(@steps, ends, size, @frame.to_unit(low), @frame.to_unit(high))
  var points = try gaussian_points(steps)

  // A node that has settled on the sample's last value can be rounded to just past it. It's moved
  // back before the rule is verified, so that this can't hide a larger error.
  for edit point in points { point.at = @frame.from_unit(point.at).clamp(low, high) }

  last = points.size - 1
  if ends.fixes_low {
    points[0] = Point { at: low, weight: points[0].weight + @on_low }
  }

  if ends.fixes_high {
    points[last] = Point { at: high, weight: points[last].weight + @on_high }
  }

  points
}
