// Looks inside a tip, for weight that its fitted power doesn't account for.

import ./ray { Ray }
import ./sample { is_weight }
import ./spans { narrowest_peak, smallest_unit }

// The outermost of a tip's probes that was negative or not finite, and about how much weight lies
// that close to the edge. A sound formula can break down there, as sin(x)^2 / x^2 does, so it's the
// weight that decides whether the density is refused.
pub data Flaw { at: F64, weight: F64 }

// Probes a tip all the way to its edge. Returns about how much weight is there that wasn't
// expected, or is missing, short of any flaw. `outer` is the density at `far`, and `expected` gives
// the density times the distance.
pub fn probe_tip<E>(
  ray: Ray,
  far: F64,
  outer: F64,
  expected: fn(F64) -> F64,
  density: fn(F64) -> F64 fails E,
) -> (F64, Flaw?) {
  probes = probes_in(ray, far)
  var strays = Strays {}
  for k, Probe { distance, inner, kind } in probes {
    value = density(ray.at(distance))
    if not is_weight(value) {
      // Going by `expected`, and not `outer`, would refuse x^0.3 / (exp(x) - 1), whose pole has
      // 1e-5 of its weight where the formula is infinite.
      weight = outer * inner + weight_past_flaw(ray, probes[k..], expected, density)
      return (strays.weight(), Flaw { at: ray.at(distance), weight })
    }

    strays.add(kind, value * distance, expected(distance))
  }

  (strays.weight(), none)
}

// A place where a tip is probed, in the halving of the distance that ends at `inner`.
data Probe { distance: F64, inner: F64, kind: ProbeKind }

// A halving has either a lone probe at its end, or a sweep of them whose last is at its end. Each
// stands for a share of the halving.
table ProbeKind | ends_halving: Bool | is_in_sweep: Bool | share: F64 {
  lone          | true               | false             | 1.0
  mid_sweep     | false              | true              | 1.0 / F64(probes_per_sweep)
  last_of_sweep | true               | true              | 1.0 / F64(probes_per_sweep)
}

// This is the fewest that can't step over the narrowest peak.
const probes_per_sweep =
  (1.0 / (1.0 + narrowest_peak).log2()).ceil().to_int() else panic("too many")

// Returns a tip's probes, from `far` to its edge. A halving is swept if a lone probe could step
// over the narrowest peak.
fn probes_in(ray: Ray, far: F64) -> List<Probe> {
  ratio = 0.5.pow(1.0 / F64(probes_per_sweep))
  var probes = List<Probe>(), inner = far / 2.0
  while inner >= ray.closest() {
    if inner > max(narrowest_peak * ray.at(inner).abs(), smallest_unit / 2.0) {
      var distance = 2.0 * inner
      for _ in 1..probes_per_sweep {
        distance *= ratio
        probes.push(Probe { distance, inner, kind: :mid_sweep })
      }

      probes.push(Probe { distance: inner, inner, kind: :last_of_sweep })
    } else if inner < far / 4.0 {
      // The tip was fitted at its first two halvings, so only the later ones need a probe.
      probes.push(Probe { distance: inner, inner, kind: :lone })
    }

    inner /= 2.0
  }

  probes
}

// The weight that probes have found off the trend. What's `clear` is too far off to be rounding.
// What's `faint` may be a real detail or only rounding, and `crossings` tells which.
type Strays { clear: F64 = 0.0, faint: F64 = 0.0, crossings: Int = 0, was_above: Bool = false }

// Close to an edge, rounding alone can put a formula such as 1 / (exp(x) - 1) off by a factor of 2.
const stray_factor = 4.0

// A sweep has so many probes that some meet such a formula at its very worst. So in mid-sweep, only
// a peak that's this tall is clear.
const tall_factor = 100.0

// Rounding crosses the trend again and again, as a real detail doesn't.
const most_crossings = 8

fn Strays.add(edit self, kind: ProbeKind, found: F64, wanted: F64) {
  if is_on_trend(found, wanted) { return }

  excess = (found - wanted).abs()
  if kind.ends_halving and max(found, wanted) > stray_factor * min(found, wanted) {
    @clear += excess
  } else if found > tall_factor * wanted {
    @clear += kind.share * excess
  } else if kind.is_in_sweep {
    @faint += kind.share * excess
    @crossings += Int((found > wanted) != @was_above)
    @was_above = found > wanted
  }
}

fn Strays.weight(self) -> F64 {
  if @crossings > most_crossings { @clear } else { @clear + @faint }
}

fn is_on_trend(found: F64, wanted: F64) -> Bool { found.is_near(wanted, 1e-6 * wanted) }

// Returns the weight from a flaw inward that a formula's breaking down doesn't explain, since it's
// right back on the trend or is far above it.
fn weight_past_flaw<E>(
  ray: Ray,
  probes: [Probe],
  expected: fn(F64) -> F64,
  density: fn(F64) -> F64 fails E,
) -> F64 {
  var positive = 0.0, negative = 0.0, found = 0.0
  for Probe { distance, kind, .. } in probes {
    found = density(ray.at(distance)) * distance
    wanted = expected(distance)
    is_real = is_on_trend(found, wanted) or found.abs() > stray_factor * wanted
    if is_real and is_weight(found) { positive += kind.share * found }
    if is_real and is_weight(-found) { negative -= kind.share * found }
  }

  // Negative weight that goes on to the last probe is a rounding error, divided by the distance.
  if found > -F64.epsilon() * negative { positive + negative } else { positive }
}
