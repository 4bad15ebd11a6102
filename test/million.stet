// Builds rules for a sample of the size that the spec speaks of, and checks them against exact
// sums.

import math
import quadrature { Ends, Options }
import random

fn main() {
  var rng = random.new(7)
  values = List.filled_by(1_000_000, _ => rng.normal().exp())
  weights = values.map(_ => rng.float())
  for ends in [Ends.neither, :both] {
    rule = quadrature.from_weighted_sample(values, weights, 20, Options { ends })
    if rule.outcome != :as_requested { panic("the rule is {rule.outcome}") }

    var powers = List.filled(values.size, 1.0)
    for k in 0..=rule.degree {
      wanted = math.exact_dot(powers, weights)
      if not (rule.integral(x => x.powi(k)) / wanted).is_near(1.0, 1e-9) {
        panic("moment {k} is off")
      }

      for i, x in values { powers[i] *= x }
    }
  }

  // An insurance layer pays what's between 2 and 10.
  layer = math.exact_dot(values.map(x => (x - 2.0).clamp(0.0, 8.0)), weights)
  many_cuts = List.filled_by(100_000, k => F64(k) / 1000.0)
  for (cuts, count) in [(copy [2.0, 10.0][..], 3), (many_cuts, 100_000), (values, 1_000_000)] {
    cut = quadrature.from_weighted_sample(values, weights, count, Options { cuts })
    if not (cut.integral(x => (x - 2.0).clamp(0.0, 8.0)) / layer).is_near(1.0, 1e-9) {
      panic("the layer is off with {cuts.size} cuts")
    }

    // The same layer, by what's left of a limit of 50, in cents.
    left = quadrature.convert(cut, -100.0, 5000.0)
    if not (left.integral(y => (4800.0 - y).clamp(0.0, 800.0)) / layer).is_near(100.0, 1e-7) {
      panic("the converted layer is off with {cuts.size} cuts")
    }
  }
}
