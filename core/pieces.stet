// Integrates a density over a span in two ways, to see how well it's known there.

import math
import ./ends { pin }
import ./jacobi { Point, gaussian_points, legendre_steps }
import ./probes { Flaw, probe_tip }
import ./ray { Ray, height }
import ./spans { Span, tip_shrinkage }

// `fine` stands for the density over the span, and `rough` is a second opinion. Their weights are
// positive, and haven't been scaled to add up to 1.
pub data Piece { span: Span, fine: List<Point>, rough: List<Point>, flaw: Flaw? = none }

// A panel's fine points are a Gaussian rule on each half. The rough ones include its ends and its
// middle, or a jump just beside one of those would be hidden from both.
const fine_rule: List<Point> =
  on_each_half(gaussian_points(legendre_steps(16)) else panic("no rule"))

const rough_rule: List<Point> = lobatto_points(17) else panic("no rule")

fn on_each_half(points: [Point]) -> List<Point> {
  [0.0, 0.5].flat_map(start => points.map(point => Point {
    at: start + point.at / 2.0,
    weight: point.weight / 2.0,
  }))
}

fn lobatto_points(size: Size) -> List<Point>? {
  gaussian_points(try pin(legendre_steps(size), :both, size, 0.0, 1.0))
}

// Returns whether the piece can be split to look for weight, without running into its flaw. A tip
// is fitted down to a quarter of its length, so the flaw has to be well inside that.
pub fn Piece.can_search(self) -> Bool {
  if @span is :tip(ray, far) and @flaw is some(flaw) {
    if ray.distance_to(flaw.at) > far / tip_shrinkage / 6.0 { return false }
  }

  @span.can_split()
}

pub fn Piece.of<E>(span: Span, density: fn(F64) -> F64 fails E) -> Piece {
  var piece = match span {
    :tip(ray, far) => tip_piece(ray, far, density)
    :panel(ray, near, far) => panel_piece(ray, near, far, density)
    :tail(ray, near) => Piece { span, fine: [], rough: [tail_point(ray, near, density)] }
  }

  piece.fine.retain(point => point.weight > 0.0)
  piece.rough.retain(point => point.weight > 0.0)
  piece
}

// Both rules are symmetric, so two equal jumps on either side of the middle can leave them with the
// same wrong weight. They then differ in how that weight leans.
fn panel_piece<E>(ray: Ray, near: F64, far: F64, density: fn(F64) -> F64 fails E) -> Piece {
  fine = panel_points(fine_rule, ray, near, far, density)
  rough = panel_points(rough_rule, ray, near, far, density)
  heaviest = fine.max_by(point => point.weight) else panic("the rule has points")
  doubt = Point { ..heaviest, weight: (lean(fine, fine_rule) - lean(rough, rough_rule)).abs() }
  Piece { span: :panel(ray, near, far), fine, rough }.doubting(doubt)
}

// Returns the first moment of a rule's points about their panel's middle, in widths of the panel.
fn lean(points: [Point], rule: [Point]) -> F64 {
  math.sum_of_pairs(points, rule, (point, place) => point.weight * (place.at - 0.5))
}

fn panel_points<E>(
  rule: [Point],
  ray: Ray,
  near: F64,
  far: F64,
  density: fn(F64) -> F64 fails E,
) -> List<Point> {
  rule.map(point => {
    distance = near + (far - near) * point.at
    Point {
      at: ray.at(distance),
      weight: (far - near) * point.weight * height(ray, distance, density),
    }
  })
}

// A tip is never sampled at the edge. The density is taken to follow a power of the distance there,
// which is how weight is found closer to the edge than any F64 is.
fn tip_piece<E>(ray: Ray, far: F64, density: fn(F64) -> F64 fails E) -> Piece {
  outer = height(ray, far, density)
  middle = height(ray, far / 2.0, density)
  inner = height(ray, far / 4.0, density)

  // The weight within a distance d is taken to be proportional to d^order.
  (order, second_order) = (1.0 + (outer / middle).log2(), 1.0 + (middle / inner).log2())
  if not is_integrable(order) or not is_integrable(second_order) {
    // All of this is a guess, so there's no second opinion to cancel it.
    (stray, flaw) = probe_tip(ray, far, outer, _ => 0.0, density)
    guess = Point { at: ray.at(far / 2.0), weight: far * max(outer, max(middle, inner)) + stray }
    return Piece { span: :tip(ray, far), fine: [guess], rough: [], flaw }
  }

  // The rough points have their weight at the tip's two ends, so that its width counts as an error.
  rough_weight = far * outer / (second_order + 1.0)
  (stray, flaw) =
    probe_tip(ray, far, outer, distance => far * outer * (distance / far).pow(order), density)

  piece = Piece {
    span: :tip(ray, far),
    fine: [Point { at: ray.at(far * order / (order + 1.0)), weight: far * outer / order }],
    rough: [
      Point { at: ray.edge, weight: rough_weight / second_order },
      Point { at: ray.at(far), weight: rough_weight },
    ],
    flaw,
  }

  // Any weight that the power doesn't account for is an error too.
  piece.doubting(Point { at: ray.edge, weight: stray })
}

// Returns the piece with its two opinions at least this much weight apart. Just adding it to one of
// them could cancel a difference that they already have.
fn Piece.doubting(take self, doubt: Point) -> Piece {
  shortfall = @fine.sum(point => point.weight) - @rough.sum(point => point.weight)
  if doubt.weight > shortfall.abs() {
    @rough.push(Point { ..doubt, weight: shortfall + doubt.weight })
  }

  self
}

// If a density falls as 1 / x^(1 + p), its weight beyond x is x times its height there, over p. A
// tail is taken to have this p, so it falls barely faster than 1 / x, whose weight is infinite.
const slowest_decay = 1.0 / 64.0

// A generous guess at the weight in a tail. It's only ever a second opinion, so a moment that
// depends on it, as an infinite one does, counts as unknown.
fn tail_point<E>(ray: Ray, near: F64, density: fn(F64) -> F64 fails E) -> Point {
  Point { at: ray.at(near), weight: near * height(ray, near, density) / slowest_decay }
}

// The margin keeps rounding from giving 1 / x, whose order is 0, a huge but finite weight.
fn is_integrable(order: F64) -> Bool { order > 1e-6 and order.is_finite() }
