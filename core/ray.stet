// A place is given by its distance from an edge, which is an end of the range or a break in it.
// That keeps its digits however close it is to the edge, where the density may be infinite.

import ./problem { Problem }
import ./sample { is_weight }

// One side of an edge. `direction` is 1 or -1.
pub data Ray { edge: F64, direction: F64 }

pub fn Ray.at(self, distance: F64) -> F64 { @edge + @direction * distance }

pub fn Ray.distance_to(self, x: F64) -> F64 { (x - @edge).abs() }

// Closer to the edge than this, there are too few F64s to see how the density behaves.
pub fn Ray.closest(self) -> F64 { max(16.0 * F64.epsilon() * @edge.abs(), 1e-300) }

// Beyond this share of the edge's size, rounding a place to an F64 changes its distance by at most
// about 1e-13 of itself, which isn't worth a second evaluation.
const coarse_zone = 1e-3

// Returns the density at this distance. Close to an edge that isn't 0, the nearest F64 can be a
// good part of the distance away, so there a power of the distance is fitted to the F64s on each
// side.
pub fn height<E>(ray: Ray, distance: F64, density: fn(F64) -> F64 fails E) -> F64 {
  x = ray.at(distance)
  (reached, here) = (ray.distance_to(x), evaluate(x, density))
  if reached == distance or reached == 0.0 or distance > coarse_zone * ray.edge.abs() {
    return here
  }

  neighbor = x.nextafter(ray.direction * (distance - reached) * F64.infinity())
  if neighbor == ray.edge { return here }
  there = evaluate(neighbor, density)
  if here == 0.0 or there == 0.0 { return here }

  step = ray.distance_to(neighbor) - reached
  share = ((distance - reached) / reached).log1p() / (step / reached).log1p()
  here.pow(1.0 - share) * there.pow(share)
}

pub fn evaluate<E>(x: F64, density: fn(F64) -> F64 fails E) -> F64 {
  value = density(x)
  if not is_weight(value) { fail Problem.bad_density(x) }
  value
}
