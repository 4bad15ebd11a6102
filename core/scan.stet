// Searches toward infinity, for how far a density's weight goes.

import ./problem { Problem }
import ./ray { Ray, evaluate }
import ./sample { is_weight }
import ./spans { Span, first_tip_on, narrowest_peak, spans_out_to }

// Each probe of a scan is this much farther out than the last.
const scan_ratio = 1.0 + narrowest_peak

// A scan ends when it's this many times farther out than the last weight that it saw.
const widest_gap = 1e12

// A density that drops to 0 from below this share of its peak hasn't ended. Its formula has only
// underflowed, or overflowed in a denominator.
const faded = 1e-30

// Returns the first spans from an edge to infinity.
pub fn spans_beyond<E>(ray: Ray, density: fn(F64) -> F64 fails E) -> List<Span> {
  reach = scan(ray, density) else return [Span.tip(ray, first_tip_on(ray))]

  var spans = spans_out_to(ray, reach.distance * scan_ratio)
  if reach.tail is some(start) { spans.push(:tail(ray, start)) }
  spans
}

// The farthest distance at which a density was positive, and where its tail starts if it really
// goes on from there.
data Reach { distance: F64, tail: F64? }

// Returns none if the density was 0 at every probe.
fn scan<E>(ray: Ray, density: fn(F64) -> F64 fails E) -> Reach? {
  var reach: Reach? = none, distance = first_tip_on(ray), peak = 0.0, previous: F64? = none
  while ray.at(distance * scan_ratio).is_finite() {
    if reach is some(last) and distance / widest_gap > last.distance { break }
    x = ray.at(distance)
    value = density(x)

    // Far past where it has died out, a formula such as x^3 * exp(-x) becomes infinity times 0. But
    // x^50 / (1 + x)^53 does much the same, and is only 0 because its denominator overflows first.
    if value.is_nan() and previous == 0.0 {
      last = try reach
      return Reach { ..last, tail: last.tail else sudden_drop(ray, last.distance, density) }
    }

    if not is_weight(value) { fail Problem.bad_density(x) }

    peak = max(peak, value)
    if value > 0.0 {
      has_faded = value / peak < faded or value < F64.smallest_normal()
      reach = Reach { distance, tail: if has_faded { distance } else { none } }
    }

    previous = value
    distance *= scan_ratio
  }

  found = try reach
  if previous == 0.0 { found } else { Reach { ..found, tail: found.distance } }
}

// Returns where the density falls to 0 before the scan's next probe, if an overflow could be why.
// It can't be if the density is level there, as a histogram is, or slopes all the way down.
fn sudden_drop<E>(ray: Ray, probe: F64, density: fn(F64) -> F64 fails E) -> F64? {
  var brink = probe, beyond = probe * scan_ratio
  while beyond - brink > 4.0 * F64.epsilon() * beyond {
    middle = brink + (beyond - brink) / 2.0
    if evaluate(ray.at(middle), density) > 0.0 { brink = middle } else { beyond = middle }
  }

  last = evaluate(ray.at(brink), density)
  just_before = evaluate(ray.at(brink * (1.0 - 1e-6)), density)
  if last != just_before and last > just_before / 2.0 { brink } else { none }
}

// Returns the farthest cut along a ray to infinity that the density gets to, or else the ray's
// edge.
pub fn farthest_reached<E>(ray: Ray, cuts: [F64], density: fn(F64) -> F64 fails E) -> F64 {
  claim if cuts.size == 0 { succeeds and identical(result, ray.edge) }

  var last = ray
  for edge in cuts.sorted_by(cut => ray.direction * cut) {
    if not edge.is_finite() or ray.direction * edge <= ray.direction * last.edge { continue }
    if has_weight_beside(edge, density) or scan_gets_to(edge, last, density) { last.edge = edge }
  }

  last.edge
}

fn has_weight_beside<E>(place: F64, density: fn(F64) -> F64 fails E) -> Bool {
  neighbors = [place.nextafter(-F64.infinity()), place.nextafter(F64.infinity())]
  neighbors.any(x => x.is_finite() and density(x) > 0.0)
}

fn scan_gets_to<E>(place: F64, ray: Ray, density: fn(F64) -> F64 fails E) -> Bool {
  // A scan doesn't look inside the first tip, where all of the weight may be.
  if ray.distance_to(place) <= first_tip_on(ray) { return true }

  reach = scan(ray, density) else return false
  ray.distance_to(place) <= (reach.tail else (reach.distance * scan_ratio))
}
