// A change of units that puts the data's median at 0, and all of the data from -1 to 1. Sums of
// powers then can't overflow, and don't drown in a large offset.

import ./jacobi { Point }

// The data is first divided by 2^exponent, which is exact, so that even the distance between the
// largest F64s can be taken. `center` and `radius` are in those units. `low` and `high` are the
// data's ends, in the frame's own.
pub type Frame {
  exponent: Int,
  center: F64,
  radius: F64,
  pub readonly low: F64,
  pub readonly high: F64,
}

pub fn Frame.new(low: F64, median: F64, high: F64) -> Frame {
  (_, exponent) = max(low.abs(), high.abs()).frexp()
  center = median.ldexp(-exponent)
  (below, above) = (low.ldexp(-exponent) - center, high.ldexp(-exponent) - center)
  radius = max(-below, above)
  Frame { exponent, center, radius, low: below / radius, high: above / radius }
}

pub fn Frame.to_unit(self, x: F64) -> F64 { (x.ldexp(-@exponent) - @center) / @radius }

pub fn Frame.from_unit(self, unit: F64) -> F64 { (@center + unit * @radius).ldexp(@exponent) }

pub fn Frame.length_from_unit(self, unit: F64) -> F64 { (unit * @radius).ldexp(@exponent) }

pub fn Frame.unit_points(self, points: [Point]) -> List<Point> {
  points.map(point => Point { ..point, at: @to_unit(point.at) })
}

// Returns about how far apart the F64s around the median are, in the frame's units.
pub fn Frame.grain(self) -> F64 { F64.epsilon() * @center.abs() / @radius }
