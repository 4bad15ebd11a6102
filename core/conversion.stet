// A change of units, from x to scale * x + shift.

import math
import ./edges { Edges }
import ./ends { Ends }
import ./jacobi { Point }
import ./problem { Problem }

pub data Conversion { scale: F64, shift: F64 }

// This rounds as the caller's own formula does, so a threshold that they convert stays on its cut.
pub fn Conversion.place(self, x: F64) -> F64 { @scale * x + @shift }

const smallest_f64 = 5e-324

// Returns how far `place` may be from the exact answer, which is 0 if nothing was rounded.
fn Conversion.rounding(self, x: F64) -> F64 {
  product = @scale * x
  of_product = @scale.mul_add(x, -product)
  of_sum = math.exact_sum([product, -@place(x), @shift])

  // With a fraction in the scale, the product's error may itself have underflowed.
  (of_product + of_sum).abs() + if @scale == @scale.floor() { 0.0 } else { smallest_f64 }
}

// Returns what's left of the points' leeway, in the new units.
pub fn Conversion.leeway(self, leeway: F64, points: [Point]) -> F64 {
  if leeway == F64.infinity() { return leeway }

  var moved = 0.0
  for point in points { moved = max(moved, @rounding(point.at)) }
  @scale.abs() * leeway - moved
}

pub fn Conversion.mirrors(self) -> Bool { @scale < 0.0 }

// Returns the position that the item at `k` had before, in an ascending list of this size.
pub fn Conversion.source(self, k: Int, size: Int) -> Int {
  if @mirrors() { size - 1 - k } else { k }
}

pub fn Conversion.ends(self, ends: Ends) -> Ends {
  if @mirrors() { ends.mirrored() } else { ends }
}

pub fn Conversion.points(self, points: [Point]) -> List<Point> {
  List.filled_by(points.size, k => {
    point = points[@source(k, points.size)]
    Point { ..point, at: @place(point.at) }
  })
}

pub fn Conversion.edges(self, low: F64, high: F64) -> Edges {
  (first, last) = if @mirrors() { (high, low) } else { (low, high) }
  Edges { low: @edge(first), high: @edge(last) }
}

fn Conversion.edge(self, x: F64) -> F64 {
  if not x.is_finite() {
    return if @mirrors() { -x } else { x }
  }

  edge = @place(x)
  if not edge.is_finite() { fail Problem.overflow }
  edge
}
