// What a rule has to reproduce, and how closely.
//
// Two polynomials of each degree are tried. A power of the distance from the median is sensitive to
// the tails, but at a high degree it sees little else. The Chebyshev polynomial on the data's range
// is equally sensitive everywhere, but sees little of a light tail.

import math
import ./frame { Frame }
import ./jacobi { Point }

// The weighted sums for one degree. `magnitude` is that of the power's absolute value, and is the
// scale on which an error in `power` is judged. `steepness` is that of a bound on the Chebyshev
// polynomial's slope, and is only set for data that's far from 0.
pub data Moment {
  power: F64 = 0.0,
  magnitude: F64 = 0.0,
  chebyshev: F64 = 0.0,
  steepness: F64 = 0.0,
}

// Points are taken this many at a time, so that their running products stay in the cache.
const batch_size = 512

// Returns the points' moments of each degree from 0 to `degree`.
pub fn moments_of(points: [Point], frame: Frame, degree: Size) -> List<Moment> {
  claim terminates
  claim result.size == degree + 1

  if points.size <= batch_size { return batch_moments(points, frame, degree) }

  // Adding by halves keeps rounding from building up.
  half = points.size / 2

  // allow(deep-input): each call halves the points.
  (left, right) =
    (moments_of(points[..half], frame, degree), moments_of(points[half..], frame, degree))
  List.filled_by(degree + 1, k => Moment {
    power: left[k].power + right[k].power,
    magnitude: left[k].magnitude + right[k].magnitude,
    chebyshev: left[k].chebyshev + right[k].chebyshev,
    steepness: left[k].steepness + right[k].steepness,
  })
}

simd fn batch_moments(points: [Point], frame: Frame, degree: Size) -> List<Moment> {
  claim result.size == degree + 1

  units = points.map(point => frame.to_unit(point.at))
  across = units.map(unit => (2.0 * unit - frame.low - frame.high) / (frame.high - frame.low))

  // Each term has its weight in it. Chebyshev's polynomial of degree -1 is that of degree 1.
  var powers = points.map(point => point.weight)
  var current = copy powers
  var previous = List.filled_by(points.size, k => current[k] * across[k])
  var moments = List.filled(degree + 1, Moment {})
  for edit moment in moments {
    moment.power = math.sum(powers)
    moment.magnitude = math.sum_of(powers, power => power.abs())
    moment.chebyshev = math.sum(current)
    for k in 0..points.size {
      powers[k] *= units[k]
      previous[k] = 2.0 * across[k] * current[k] - previous[k]
    }

    swap(edit previous, edit current)
  }

  // Closer to 0, the F64s are as fine as the arithmetic, so this isn't worth its time.
  if frame.grain() > 16.0 * F64.epsilon() { set_steepness(edit moments, points, across) }
  moments
}

// Chebyshev's polynomial of degree k has a slope of at most k * min(k, crowding), which is k² at an
// end of the range.
simd fn set_steepness(edit moments: [Moment], points: [Point], across: [F64]) {
  weights = points.map(point => point.weight)
  crowding = across.map(x => 1.0 / (1.0 - x * x).abs().sqrt())
  for degree, edit moment in moments {
    k = F64(degree)
    moment.steepness = k * math.sum_of_pairs(weights, crowding, (weight, c) => weight * min(k, c))
  }
}

// The moments that a rule has to match.
pub type Target { pub readonly frame: Frame, moments: List<Moment>, pub readonly tolerance: F64 }
  where moments.size > 0

pub fn Target.new(points: [Point], frame: Frame, degree: Size, tolerance: F64) -> Target {
  claim identical(result.moments, moments_of(points, result.frame, degree))
  claim identical(result.tolerance, tolerance)

  Target { frame, moments: moments_of(points, frame, degree), tolerance }
}

pub fn Target.degree(self) -> Size { @moments.size - 1 }

pub fn Target.up_to(self, degree: Size) -> Target {
  Target { ..self, moments: @moments.first_items(degree + 1) }
}

// Data that lies far from 0, such as timestamps, has few digits left for its nodes. Rounding them
// is forgiven up to this share of the data's radius. Beyond it, rounding has broken the rule.
const coarsest_grain = 1e-6

// Returns how far the moment of this degree is allowed to move when its points are rounded to F64s.
pub fn forgiven_rounding(moments: [Moment], frame: Frame, degree: Size) -> Moment {
  require degree < moments.size

  if degree == 0 { return Moment {} }

  // A rule needn't share the data's magnitude at an odd degree, but the even ones on each side
  // bound it.
  below = if degree % 2 == 1 {
    moments[degree - 1].magnitude
  } else {
    moments[degree - 2].magnitude.sqrt() * moments[degree].magnitude.sqrt()
  }

  shift = min(frame.grain(), coarsest_grain)
  steepness = max(moments[degree].steepness, F64(degree) * moments[0].magnitude)
  Moment { power: shift * F64(degree) * below, chebyshev: 2.0 * shift * steepness }
}

// Returns how much farther rounding may move the nodes of a rule that has met this degree.
pub fn Target.leeway(self, points: [Point], degree: Size, is_bounded: Bool) -> F64 {
  if degree == 0 { return F64.infinity() }

  // A heavy tail's radius is so large that it would forgive anything.
  spread = @moments[1].magnitude
  span = @frame.to_unit(points[points.size - 1].at) - @frame.to_unit(points[0].at)
  forgiven = coarsest_grain * if is_bounded { 1.0 } else { max(span, spread) }

  // A move of d changes a power by at most about degree * d / spread of its magnitude, and a
  // Chebyshev polynomial by at most 2 * degree² * d.
  tolerated = @tolerance * min(spread, 1.0 / F64(degree)) / F64(2 * degree)
  @frame.length_from_unit(max(forgiven + tolerated - @frame.grain() / 2.0, 0.0))
}

// Returns the difference between two moments of this degree, as a multiple of the error that's
// allowed. It's infinite if they can't be compared, and never NaN.
pub fn Target.misfit(self, degree: Size, a: Moment, b: Moment) -> F64 {
  require degree < @moments.size
  claim not result.is_nan()

  // A moment that has underflowed would match anything that's small.
  magnitude = @moments[degree].magnitude
  if magnitude < F64.smallest_normal() { return F64.infinity() }

  forgiven = forgiven_rounding(@moments, @frame, degree)
  power = (a.power - b.power).abs() / (@tolerance * magnitude + forgiven.power)
  chebyshev = (a.chebyshev - b.chebyshev).abs() / (@tolerance + forgiven.chebyshev)
  if power.is_nan() or chebyshev.is_nan() { F64.infinity() } else { max(power, chebyshev) }
}

// Returns whether the points reproduce every moment from degree 0 to `degree`.
pub fn Target.is_met(self, points: [Point], degree: Size) -> Bool {
  claim if degree < @moments.size {
    result == every k in 0..=degree {
      @misfit(k, moments_of(points, @frame, degree)[k], @moments[k]) <= 1.0
    }
  } else {
    not result
  }

  if degree >= @moments.size { return false }
  for k, moment in moments_of(points, @frame, degree) {
    if @misfit(k, moment, @moments[k]) > 1.0 { return false }
  }

  true
}
