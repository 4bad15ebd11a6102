// Puts a rule in other units, from x to scale * x + shift, or refuses to.

import math
import ./band { Band }
import ./conversion_spec {
  are_converted_bands, is_converted, is_converted_band, keeps_off_cuts, keeps_order,
  rule_follows_bands,
}
import ./edges { Edges }
import ./ends { Ends }
import ./jacobi { Point }
import ./problem { Problem }
import ./rule { Rule, are_in_order, check_joinable, join }

pub data Conversion { scale: F64, shift: F64 }

pub fn Conversion.new(scale: F64, shift: F64) -> Conversion {
  if not scale.is_finite() { fail Problem.bad_scale }
  if not shift.is_finite() { fail Problem.bad_shift }
  Conversion { scale, shift }
}

// Returns the same rule in other units.
pub fn converted(rule: Rule, conversion: Conversion) -> Rule {
  claim succeeds
    or fails Problem.overflow
    or fails Problem.nodes_collide
    or fails Problem.too_coarse
  claim if succeeds {
    is_converted(result, rule, conversion.scale, conversion.shift)
  }

  claim if succeeds { keeps_off_cuts(rule, conversion.scale, conversion.shift) }

  size = rule.bands.size
  bands = List.filled_by(size, k => conversion.band(rule.bands[conversion.source(k, size)]))
  prove are_converted_bands(bands, rule.bands, conversion.scale, conversion.shift)
  range = conversion.edges(rule.low, rule.high)
  if not are_in_order(bands) or conversion.lands_on_a_cut(rule) { fail Problem.nodes_collide }
  if not bands.all(band => band.leeway >= 0.0) { fail Problem.too_coarse }

  ends = conversion.ends(rule.ends)
  check_joinable(bands, range, ends)
  built = join(bands, range, ends, rule.tolerance, rule.total_weight, rule.origin)
  proof rule_follows_bands(built, rule, conversion.scale, conversion.shift)
  built
}

fn Conversion.band(self, band: Band) -> Band {
  claim succeeds or fails Problem.overflow or fails Problem.nodes_collide
  claim if succeeds { is_converted_band(result, band, @scale, @shift) }

  edges = @edges(band.low, band.high)
  points = @points(band.points)
  if not points.all(point => point.at.is_finite()) { fail Problem.overflow }
  if not (every k in 1..points.size { points[k - 1].at < points[k].at }) {
    fail Problem.nodes_collide
  }

  // Rounding never takes a node past an edge, or off one that it's fixed to.
  ends = @ends(band.ends)
  prove every point in points { point.weight.is_finite() and point.weight > 0.0 }
  prove every k, point in points { edges.low <= point.at <= edges.high } by {
    keeps_order(band.low, band.points[@source(k, points.size)].at, @scale, @shift)
    keeps_order(band.points[@source(k, points.size)].at, band.high, @scale, @shift)
  }

  prove if ends.fixes_low { points[0].at == edges.low }
  prove if ends.fixes_high { points[points.size - 1].at == edges.high }

  leeway = @leeway(band.leeway, band.points)
  Band.new(points, edges, ends, band.share, band.degree, band.outcome, leeway)
}

fn Conversion.edges(self, low: F64, high: F64) -> Edges {
  (first, last) = if @mirrors() { (high, low) } else { (low, high) }
  Edges { low: @edge(first), high: @edge(last) }
}

fn Conversion.edge(self, x: F64) -> F64 {
  if not x.is_finite() {
    return if @mirrors() { -x } else { x }
  }

  edge = @place(x)
  if not edge.is_finite() { fail Problem.overflow }
  edge
}

// Returns whether a node would be put on a cut that it isn't on now.
fn Conversion.lands_on_a_cut(self, rule: Rule) -> Bool {
  rule.bands.any(band => {
    (may_be_cut_at(band.low, rule) and @lands_on(band.low, band))
      or (may_be_cut_at(band.high, rule) and @lands_on(band.high, band))
  })
}

// A cut at a density's own end leaves no trace in the rule. One at a sample's has a node on it, so
// no other node can get there.
fn may_be_cut_at(edge: F64, rule: Rule) -> Bool {
  rule.low < edge < rule.high or rule.origin is :density
}

fn Conversion.lands_on(self, edge: F64, band: Band) -> Bool {
  band.points.any(point => point.at != edge and @place(point.at) == @place(edge))
}

// This rounds as the caller's own formula does, so a threshold that they convert stays on its cut.
fn Conversion.place(self, x: F64) -> F64 { @scale * x + @shift }

fn Conversion.mirrors(self) -> Bool { @scale < 0.0 }

// Returns the position that the item at `k` had before, in an ascending list of this size.
fn Conversion.source(self, k: Int, size: Int) -> Int {
  if @mirrors() { size - 1 - k } else { k }
}

fn Conversion.ends(self, ends: Ends) -> Ends {
  if @mirrors() { ends.mirrored() } else { ends }
}

fn Conversion.points(self, points: [Point]) -> List<Point> {
  List.filled_by(points.size, k => {
    point = points[@source(k, points.size)]
    Point { ..point, at: @place(point.at) }
  })
}

// Returns what's left of the points' leeway, in the new units.
fn Conversion.leeway(self, leeway: F64, points: [Point]) -> F64 {
  if leeway == F64.infinity() { return leeway }

  var moved = 0.0
  for point in points { moved = max(moved, @rounding(point.at)) }
  @scale.abs() * leeway - moved
}

const smallest_f64 = 5e-324

// Returns how far `place` may be from the exact answer, which is 0 if nothing was rounded.
fn Conversion.rounding(self, x: F64) -> F64 {
  product = @scale * x
  of_product = @scale.mul_add(x, -product)
  of_sum = math.exact_sum([product, -@place(x), @shift])

  // With a fraction in the scale, the product's error may itself have underflowed.
  (of_product + of_sum).abs() + if @scale == @scale.floor() { 0.0 } else { smallest_f64 }
}
