// Lays a density's range out in spans, and splits them.

import ./ray { Ray }

pub type Span =
  // From the edge to this distance.
  | tip(Ray, F64)
  // From one distance to another.
  | panel(Ray, F64, F64)
  // From this distance to infinity, where the density is too small for an F64.
  | tail(Ray, F64)

// A first tip is this long, or this share of a ray that's shorter than 1.
const first_tip = 1e-9

// Splitting a tip makes it this many times shorter.
pub const tip_shrinkage = 16.0

// README.md promises to find a peak whose width is this share of its distance from 0. The panels,
// the search toward infinity and the probes in a tip are all spaced by it.
pub const narrowest_peak = 0.01

// That promise holds down to 1e-30 from 0, and a peak that's there has a lower flank.
pub const smallest_unit = 1e-31

// A panel's points are up to 4.75% of its width apart, so it can be 20 times as wide as a peak that
// it has to see. That's this share of its distance from 0.
const widest_of_distance = 20.0 * narrowest_peak

// A peak is also promised if it's a thousandth of a finite range, and a ray covers half of one.
const widest_of_ray = 1.0 / 24.0

// Returns the first spans between two edges. They shrink toward both, to find weight at any scale.
pub fn spans_between(low: F64, high: F64) -> List<Span> {
  length = high / 2.0 - low / 2.0
  [Ray { edge: low, direction: 1.0 }, Ray { edge: high, direction: -1.0 }].flat_map(ray => {
    tip = min(max(first_tip * min(length, 1.0), ray.closest()), length)
    [Span.tip(ray, tip)] + panels(ray, tip, length, near => {
      min(near, min(widest_of_ray * length, widest_of_distance * ray.at(near).abs()))
    })
  })
}

// Returns the length of the first tip on a ray to infinity.
pub fn first_tip_on(ray: Ray) -> F64 { max(first_tip, ray.closest()) }

// Returns the first spans on a ray to infinity, out to this distance.
pub fn spans_out_to(ray: Ray, far: F64) -> List<Span> {
  tip = first_tip_on(ray)
  [Span.tip(ray, tip)] + panels(ray, tip, far, near => widest_of_distance * near)
}

fn panels(ray: Ray, from: F64, to: F64, width_at: fn(F64) -> F64) -> List<Span> {
  var spans = List<Span>(), near = from
  while near < to {
    far = min(near + width_at(near), to)
    spans.push(:panel(ray, near, far))
    near = far
  }

  spans
}

// Returns smaller spans that cover this one, or none if it's as small as it can be.
pub fn Span.split(self) -> List<Span>? {
  match self {
    :tip(ray, far) => {
      near = max(far / tip_shrinkage, ray.closest())
      if near >= far { return none }
      [Span.tip(ray, near)] + panels(ray, near, far, distance => {
        min(distance, widest_of_distance * max(ray.at(distance).abs(), smallest_unit))
      })
    }
    :panel(ray, near, far) => {
      middle = near + (far - near) / 2.0
      if far - near <= 4.0 * F64.epsilon() * far { return none }
      [Span.panel(ray, near, middle), Span.panel(ray, middle, far)]
    }
    :tail(_, _) => none
  }
}

pub fn Span.can_split(self) -> Bool { @split() is not none }
