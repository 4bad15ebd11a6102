// Looks inside a tip, for weight that its fitted power doesn't account for.

import ./ray { Ray }
import ./sample { is_weight }
import ./spans { smallest_unit }

// The outermost of a tip's probes that was negative or not finite, and about how much weight lies
// that close to the edge. A sound formula can break down there, as sin(x)^2 / x^2 does, so it's the
// weight that decides whether the density is refused.
pub data Flaw { at: F64, weight: F64 }

// A place where a tip is probed. It stands for this share of the halving of the distance that ends
// at `inner`.
data Probe { distance: F64, inner: F64, share: F64 }

// This many steps of a halving are each just under a hundredth.
const probes_per_halving = 70

// Returns a tip's probes, from `far` to its edge. There's one at each halving of the distance, and
// more wherever that could step over a peak that's a hundredth of its distance from 0 wide.
fn probes_in(ray: Ray, far: F64) -> List<Probe> {
  ratio = 0.5.pow(1.0 / F64(probes_per_halving))
  var probes = List<Probe>(), inner = far / 2.0
  while inner >= ray.closest() {
    is_wide = inner > max(0.01 * ray.at(inner).abs(), smallest_unit / 2.0)

    // The tip was fitted at its first two halvings, so those need no probe.
    count = if is_wide { probes_per_halving } else if inner < far / 4.0 { 1 } else { 0 }
    var distance = 2.0 * inner
    for k in 1..=count {
      distance = if k < count { distance * ratio } else { inner }
      probes.push(Probe { distance, inner, share: 1.0 / F64(count) })
    }

    inner /= 2.0
  }

  probes
}

// Close to an edge, rounding alone can put a formula such as 1 / (exp(x) - 1) off by a factor of 2.
const stray_factor = 4.0

// Between halvings, the probes are so many that some meet such a formula at its very worst. Its
// rounding crosses the trend again and again, as a real detail doesn't, and then they only count a
// peak that's this tall.
const most_crossings = 8
const tall_factor = 100.0

// Probes a tip all the way to its edge. Returns about how much weight is there that wasn't
// expected, or is missing, short of any flaw. `outer` is the density at `far`, and `expected` gives
// the density times the distance.
pub fn probe_tip<E>(
  ray: Ray,
  far: F64,
  outer: F64,
  expected: fn(F64) -> F64,
  density: fn(F64) -> F64 fails E,
) -> (F64, Flaw?) {
  probes = probes_in(ray, far)
  var stray = 0.0, faint = 0.0, crossings = 0, was_above = false, flaw: Flaw? = none
  for k, Probe { distance, inner, share } in probes {
    value = density(ray.at(distance))
    if not is_weight(value) {
      // Going by `expected`, and not `outer`, would refuse x^0.3 / (exp(x) - 1), whose pole has
      // 1e-5 of its weight where the formula is infinite.
      weight = outer * inner + weight_past_flaw(ray, probes[k..], expected, density)
      flaw = Flaw { at: ray.at(distance), weight }
      break
    }

    (found, wanted) = (value * distance, expected(distance))
    if is_on_trend(found, wanted) { continue }

    excess = (found - wanted).abs()
    if distance == inner and max(found, wanted) > stray_factor * min(found, wanted) {
      stray += excess
    } else if found > tall_factor * wanted {
      stray += share * excess
    } else if share < 1.0 {
      faint += share * excess
      crossings += Int((found > wanted) != was_above)
      was_above = found > wanted
    }
  }

  (if crossings > most_crossings { stray } else { stray + faint }, flaw)
}

fn is_on_trend(found: F64, wanted: F64) -> Bool { found.is_near(wanted, 1e-6 * wanted) }

// Returns the weight from a flaw inward that a formula's breaking down doesn't explain, since it's
// right back on the trend or is far above it.
fn weight_past_flaw<E>(
  ray: Ray,
  probes: [Probe],
  expected: fn(F64) -> F64,
  density: fn(F64) -> F64 fails E,
) -> F64 {
  var positive = 0.0, negative = 0.0, found = 0.0
  for Probe { distance, share, .. } in probes {
    found = density(ray.at(distance)) * distance
    wanted = expected(distance)
    is_real = is_on_trend(found, wanted) or found.abs() > stray_factor * wanted
    if is_real and is_weight(found) { positive += share * found }
    if is_real and is_weight(-found) { negative -= share * found }
  }

  // Negative weight that goes on to the last probe is a rounding error, divided by the distance.
  if found > -F64.epsilon() * negative { positive + negative } else { positive }
}
