// Cuts a density's range into pieces, and integrates each in two ways to see how well it's known.
//
// A piece is placed by its distance from an edge, which is an end of the range or a break in it.
// That keeps its digits however close it is to the edge, where the density may be infinite.

import math
import ./ends { pin }
import ./jacobi { Point, gaussian_points, legendre_steps }
import ./problem { Problem }
import ./sample { is_weight }

// One side of an edge. `direction` is 1 or -1.
pub data Ray { edge: F64, direction: F64 }

pub fn Ray.at(self, distance: F64) -> F64 { @edge + @direction * distance }

fn Ray.distance_to(self, x: F64) -> F64 { (x - @edge).abs() }

// Closer to the edge than this, there are too few F64s to see how the density behaves.
fn Ray.closest(self) -> F64 { max(16.0 * F64.epsilon() * @edge.abs(), 1e-300) }

pub type Span =
  // From the edge to this distance.
  | tip(Ray, F64)
  // From one distance to another.
  | panel(Ray, F64, F64)
  // From this distance to infinity, where the density is too small for an F64.
  | tail(Ray, F64)

// `fine` stands for the density over the span, and `rough` is a second opinion. Their weights are
// positive, and haven't been scaled to add up to 1.
pub data Piece { span: Span, fine: List<Point>, rough: List<Point>, flaw: Flaw? = none }

// The outermost of a tip's probes that was negative or not finite, and about how much weight lies
// that close to the edge. A sound formula can break down there, as sin(x)^2 / x^2 does, so it's the
// weight that decides whether the density is refused.
pub data Flaw { at: F64, weight: F64 }

// A panel's fine points are a Gaussian rule on each half. The rough ones include its ends and its
// middle, or a jump just beside one of those would be hidden from both.
const fine_rule: List<Point> =
  on_each_half(gaussian_points(legendre_steps(16)) else panic("no rule"))

const rough_rule: List<Point> = lobatto_points(17) else panic("no rule")

fn on_each_half(points: [Point]) -> List<Point> {
  [0.0, 0.5].flat_map(start => points.map(point => Point {
    at: start + point.at / 2.0,
    weight: point.weight / 2.0,
  }))
}

fn lobatto_points(size: Size) -> List<Point>? {
  gaussian_points(try pin(legendre_steps(size), :both, size, 0.0, 1.0))
}

// A first tip is this long, or this share of a ray that's shorter than 1.
const first_tip = 1e-9

// Splitting a tip makes it this many times shorter.
pub const tip_shrinkage = 16.0

// A panel's points are up to 4.75% of its width apart. So to see the peaks that README.md promises,
// it can span this share of its ray's length, and this share of its distance from 0.
const widest_of_ray = 1.0 / 24.0
const widest_of_distance = 1.0 / 5.0

// README.md promises those peaks down to 1e-30 from 0, and one that's there has a lower flank.
const smallest_unit = 1e-31

// Returns the first spans between two edges. They shrink toward both, to find weight at any scale.
pub fn spans_between(low: F64, high: F64) -> List<Span> {
  length = high / 2.0 - low / 2.0
  [Ray { edge: low, direction: 1.0 }, Ray { edge: high, direction: -1.0 }].flat_map(ray => {
    tip = min(max(first_tip * min(length, 1.0), ray.closest()), length)
    [Span.tip(ray, tip)] + panels(ray, tip, length, near => {
      min(near, min(widest_of_ray * length, widest_of_distance * ray.at(near).abs()))
    })
  })
}

// Returns the first spans from an edge to infinity.
pub fn spans_beyond<E>(ray: Ray, density: fn(F64) -> F64 fails E) -> List<Span> {
  tip = max(first_tip, ray.closest())
  var spans: List<Span> = [:tip(ray, tip)]
  reach = scan(ray, tip, density) else return spans

  spans.append(panels(ray, tip, reach.distance * scan_ratio, near => widest_of_distance * near))
  if reach.tail is some(start) { spans.push(:tail(ray, start)) }
  spans
}

// Returns the farthest cut along a ray to infinity that the density gets to, or else the ray's
// edge.
pub fn farthest_reached<E>(ray: Ray, cuts: [F64], density: fn(F64) -> F64 fails E) -> F64 {
  claim if cuts.size == 0 { succeeds and identical(result, ray.edge) }

  var last = ray
  for edge in cuts.sorted_by(cut => ray.direction * cut) {
    if not edge.is_finite() or ray.direction * edge <= ray.direction * last.edge { continue }
    if has_weight_beside(edge, density) or scan_gets_to(edge, last, density) { last.edge = edge }
  }

  last.edge
}

fn has_weight_beside<E>(place: F64, density: fn(F64) -> F64 fails E) -> Bool {
  neighbors = [place.nextafter(-F64.infinity()), place.nextafter(F64.infinity())]
  neighbors.any(x => x.is_finite() and density(x) > 0.0)
}

fn scan_gets_to<E>(place: F64, ray: Ray, density: fn(F64) -> F64 fails E) -> Bool {
  // A scan doesn't look inside the first tip, where all of the weight may be.
  tip = max(first_tip, ray.closest())
  if ray.distance_to(place) <= tip { return true }

  reach = scan(ray, tip, density) else return false
  ray.distance_to(place) <= (reach.tail else (reach.distance * scan_ratio))
}

// Each probe of a scan is this much farther out than the last.
const scan_ratio = 1.01

// A scan ends when it's this many times farther out than the last weight that it saw.
const widest_gap = 1e12

// A density that drops to 0 from below this share of its peak hasn't ended. Its formula has only
// underflowed, or overflowed in a denominator.
const faded = 1e-30

// The farthest distance at which a density was positive, and where its tail starts if it really
// goes on from there.
data Reach { distance: F64, tail: F64? }

// Returns none if the density was 0 at every probe.
fn scan<E>(ray: Ray, from: F64, density: fn(F64) -> F64 fails E) -> Reach? {
  var reach: Reach? = none, distance = from, peak = 0.0, previous: F64? = none
  while ray.at(distance * scan_ratio).is_finite() {
    if reach is some(last) and distance / widest_gap > last.distance { break }
    x = ray.at(distance)
    value = density(x)

    // Far past where it has died out, a formula such as x^3 * exp(-x) becomes infinity times 0. But
    // x^50 / (1 + x)^53 does much the same, and is only 0 because its denominator overflows first.
    if value.is_nan() and previous == 0.0 {
      last = try reach
      return Reach { ..last, tail: last.tail else sudden_drop(ray, last.distance, density) }
    }

    if not is_weight(value) { fail Problem.bad_density(x) }

    peak = max(peak, value)
    if value > 0.0 {
      has_faded = value / peak < faded or value < F64.smallest_normal()
      reach = Reach { distance, tail: if has_faded { distance } else { none } }
    }

    previous = value
    distance *= scan_ratio
  }

  found = try reach
  if previous == 0.0 { found } else { Reach { ..found, tail: found.distance } }
}

// Returns where the density falls to 0 before the scan's next probe, if an overflow could be why.
// It can't be if the density is level there, as a histogram is, or slopes all the way down.
fn sudden_drop<E>(ray: Ray, probe: F64, density: fn(F64) -> F64 fails E) -> F64? {
  var brink = probe, beyond = probe * scan_ratio
  while beyond - brink > 4.0 * F64.epsilon() * beyond {
    middle = brink + (beyond - brink) / 2.0
    if evaluate(ray.at(middle), density) > 0.0 { brink = middle } else { beyond = middle }
  }

  last = evaluate(ray.at(brink), density)
  just_before = evaluate(ray.at(brink * (1.0 - 1e-6)), density)
  if last != just_before and last > just_before / 2.0 { brink } else { none }
}

fn panels(ray: Ray, from: F64, to: F64, width_at: fn(F64) -> F64) -> List<Span> {
  var spans = List<Span>(), near = from
  while near < to {
    far = min(near + width_at(near), to)
    spans.push(:panel(ray, near, far))
    near = far
  }

  spans
}

// Returns smaller spans that cover this one, or none if it's as small as it can be.
pub fn Span.split(self) -> List<Span>? {
  match self {
    :tip(ray, far) => {
      near = max(far / tip_shrinkage, ray.closest())
      if near >= far { return none }
      [Span.tip(ray, near)] + panels(ray, near, far, distance => {
        min(distance, widest_of_distance * max(ray.at(distance).abs(), smallest_unit))
      })
    }
    :panel(ray, near, far) => {
      middle = near + (far - near) / 2.0
      if far - near <= 4.0 * F64.epsilon() * far { return none }
      [Span.panel(ray, near, middle), Span.panel(ray, middle, far)]
    }
    :tail(_, _) => none
  }
}

pub fn Span.can_split(self) -> Bool { @split() is not none }

// Returns whether the piece can be split to look for weight, without running into its flaw. A tip
// is fitted down to a quarter of its length, so the flaw has to be well inside that.
pub fn Piece.can_search(self) -> Bool {
  if @span is :tip(ray, far) and @flaw is some(flaw) {
    if ray.distance_to(flaw.at) > far / tip_shrinkage / 6.0 { return false }
  }

  @span.can_split()
}

pub fn Span.sample<E>(self, density: fn(F64) -> F64 fails E) -> Piece {
  var piece = match self {
    :tip(ray, far) => tip_piece(ray, far, density)
    :panel(ray, near, far) => panel_piece(ray, near, far, density)
    :tail(ray, near) => Piece { span: self, fine: [], rough: [tail_point(ray, near, density)] }
  }

  piece.fine.retain(point => point.weight > 0.0)
  piece.rough.retain(point => point.weight > 0.0)
  piece
}

// Both rules are symmetric, so two equal jumps on either side of the middle can leave them with the
// same wrong weight. They then differ in how that weight leans.
fn panel_piece<E>(ray: Ray, near: F64, far: F64, density: fn(F64) -> F64 fails E) -> Piece {
  fine = panel_points(fine_rule, ray, near, far, density)
  rough = panel_points(rough_rule, ray, near, far, density)
  heaviest = fine.max_by(point => point.weight) else panic("the rule has points")
  doubt = Point { ..heaviest, weight: (lean(fine, fine_rule) - lean(rough, rough_rule)).abs() }
  Piece { span: :panel(ray, near, far), fine, rough }.doubting(doubt)
}

// Returns the first moment of a rule's points about their panel's middle, in widths of the panel.
fn lean(points: [Point], rule: [Point]) -> F64 {
  math.sum_of_pairs(points, rule, (point, place) => point.weight * (place.at - 0.5))
}

fn panel_points<E>(
  rule: [Point],
  ray: Ray,
  near: F64,
  far: F64,
  density: fn(F64) -> F64 fails E,
) -> List<Point> {
  rule.map(point => {
    distance = near + (far - near) * point.at
    Point {
      at: ray.at(distance),
      weight: (far - near) * point.weight * height(ray, distance, density),
    }
  })
}

// A tip is never sampled at the edge. The density is taken to follow a power of the distance there,
// which is how weight is found closer to the edge than any F64 is.
fn tip_piece<E>(ray: Ray, far: F64, density: fn(F64) -> F64 fails E) -> Piece {
  outer = height(ray, far, density)
  middle = height(ray, far / 2.0, density)
  inner = height(ray, far / 4.0, density)

  // The weight within a distance d is taken to be proportional to d^order.
  (order, second_order) = (1.0 + (outer / middle).log2(), 1.0 + (middle / inner).log2())
  if not is_integrable(order) or not is_integrable(second_order) {
    // All of this is a guess, so there's no second opinion to cancel it.
    (stray, flaw) = probe_tip(ray, far, outer, _ => 0.0, density)
    guess = Point { at: ray.at(far / 2.0), weight: far * max(outer, max(middle, inner)) + stray }
    return Piece { span: :tip(ray, far), fine: [guess], rough: [], flaw }
  }

  // The rough points have their weight at the tip's two ends, so that its width counts as an error.
  rough_weight = far * outer / (second_order + 1.0)
  (stray, flaw) =
    probe_tip(ray, far, outer, distance => far * outer * (distance / far).pow(order), density)

  piece = Piece {
    span: :tip(ray, far),
    fine: [Point { at: ray.at(far * order / (order + 1.0)), weight: far * outer / order }],
    rough: [
      Point { at: ray.edge, weight: rough_weight / second_order },
      Point { at: ray.at(far), weight: rough_weight },
    ],
    flaw,
  }

  // Any weight that the power doesn't account for is an error too.
  piece.doubting(Point { at: ray.edge, weight: stray })
}

// Returns the piece with its two opinions at least this much weight apart. Just adding it to one of
// them could cancel a difference that they already have.
fn Piece.doubting(take self, doubt: Point) -> Piece {
  shortfall = @fine.sum(point => point.weight) - @rough.sum(point => point.weight)
  if doubt.weight > shortfall.abs() {
    @rough.push(Point { ..doubt, weight: shortfall + doubt.weight })
  }

  self
}

// A place where a tip is probed. It stands for this share of the halving of the distance that ends
// at `inner`.
data Probe { distance: F64, inner: F64, share: F64 }

// This many steps of a halving are each just under a hundredth.
const probes_per_halving = 70

// Returns a tip's probes, from `far` to its edge. There's one at each halving of the distance, and
// more wherever that could step over a peak that's a hundredth of its distance from 0 wide.
fn Ray.probes(self, far: F64) -> List<Probe> {
  ratio = 0.5.pow(1.0 / F64(probes_per_halving))
  var probes = List<Probe>(), inner = far / 2.0
  while inner >= @closest() {
    is_wide = inner > max(0.01 * @at(inner).abs(), smallest_unit / 2.0)

    // The tip was fitted at its first two halvings, so those need no probe.
    count = if is_wide { probes_per_halving } else if inner < far / 4.0 { 1 } else { 0 }
    var distance = 2.0 * inner
    for k in 1..=count {
      distance = if k < count { distance * ratio } else { inner }
      probes.push(Probe { distance, inner, share: 1.0 / F64(count) })
    }

    inner /= 2.0
  }

  probes
}

// Close to an edge, rounding alone can put a formula such as 1 / (exp(x) - 1) off by a factor of 2.
const stray_factor = 4.0

// Between halvings, the probes are so many that some meet such a formula at its very worst. Its
// rounding crosses the trend again and again, as a real detail doesn't, and then they only count a
// peak that's this tall.
const most_crossings = 8
const tall_factor = 100.0

// Probes a tip all the way to its edge. Returns about how much weight is there that wasn't
// expected, or is missing, short of any flaw. `outer` is the density at `far`, and `expected` gives
// the density times the distance.
fn probe_tip<E>(
  ray: Ray,
  far: F64,
  outer: F64,
  expected: fn(F64) -> F64,
  density: fn(F64) -> F64 fails E,
) -> (F64, Flaw?) {
  probes = ray.probes(far)
  var stray = 0.0, faint = 0.0, crossings = 0, was_above = false, flaw: Flaw? = none
  for k, Probe { distance, inner, share } in probes {
    value = density(ray.at(distance))
    if not is_weight(value) {
      // Going by `expected`, and not `outer`, would refuse x^0.3 / (exp(x) - 1), whose pole has
      // 1e-5 of its weight where the formula is infinite.
      weight = outer * inner + weight_past_flaw(ray, probes[k..], expected, density)
      flaw = Flaw { at: ray.at(distance), weight }
      break
    }

    (found, wanted) = (value * distance, expected(distance))
    if is_on_trend(found, wanted) { continue }

    excess = (found - wanted).abs()
    if distance == inner and max(found, wanted) > stray_factor * min(found, wanted) {
      stray += excess
    } else if found > tall_factor * wanted {
      stray += share * excess
    } else if share < 1.0 {
      faint += share * excess
      crossings += Int((found > wanted) != was_above)
      was_above = found > wanted
    }
  }

  (if crossings > most_crossings { stray } else { stray + faint }, flaw)
}

fn is_on_trend(found: F64, wanted: F64) -> Bool { found.is_near(wanted, 1e-6 * wanted) }

// Returns the weight from a flaw inward that a formula's breaking down doesn't explain, since it's
// right back on the trend or is far above it.
fn weight_past_flaw<E>(
  ray: Ray,
  probes: [Probe],
  expected: fn(F64) -> F64,
  density: fn(F64) -> F64 fails E,
) -> F64 {
  var positive = 0.0, negative = 0.0, found = 0.0
  for Probe { distance, share, .. } in probes {
    found = density(ray.at(distance)) * distance
    wanted = expected(distance)
    is_real = is_on_trend(found, wanted) or found.abs() > stray_factor * wanted
    if is_real and is_weight(found) { positive += share * found }
    if is_real and is_weight(-found) { negative -= share * found }
  }

  // Negative weight that goes on to the last probe is a rounding error, divided by the distance.
  if found > -F64.epsilon() * negative { positive + negative } else { positive }
}

// A generous guess at the weight in a tail. It's only ever a second opinion, so a moment that
// depends on it, as an infinite one does, counts as unknown.
fn tail_point<E>(ray: Ray, near: F64, density: fn(F64) -> F64 fails E) -> Point {
  Point { at: ray.at(near), weight: near * height(ray, near, density) * 64.0 }
}

// The margin keeps rounding from giving 1 / x, whose order is 0, a huge but finite weight.
fn is_integrable(order: F64) -> Bool { order > 1e-6 and order.is_finite() }

// Returns the density at this distance. Close to an edge that isn't 0, the nearest F64 can be a
// good part of the distance away, so there a power of the distance is fitted to the F64s on each
// side.
fn height<E>(ray: Ray, distance: F64, density: fn(F64) -> F64 fails E) -> F64 {
  x = ray.at(distance)
  (reached, here) = (ray.distance_to(x), evaluate(x, density))
  if reached == distance or reached == 0.0 or distance > 1e-3 * ray.edge.abs() { return here }

  neighbor = x.nextafter(ray.direction * (distance - reached) * F64.infinity())
  if neighbor == ray.edge { return here }
  there = evaluate(neighbor, density)
  if here == 0.0 or there == 0.0 { return here }

  step = ray.distance_to(neighbor) - reached
  share = ((distance - reached) / reached).log1p() / (step / reached).log1p()
  here.pow(1.0 - share) * there.pow(share)
}

fn evaluate<E>(x: F64, density: fn(F64) -> F64 fails E) -> F64 {
  value = density(x)
  if not is_weight(value) { fail Problem.bad_density(x) }
  value
}
