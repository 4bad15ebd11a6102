// Evenly spaced values are the easiest to integrate, but their rounding errors all lean one way.
// The largest of these samples takes about 4 GB.

import quadrature { Options }

fn main() {
  stamps = quadrature.from_sample(List.filled_by(1_000_000, k => 1.7e9 + F64(k) / 1e6), 5)
  if stamps.outcome != :as_requested or not stamps.mean(x => x).is_near(1700000000.5, 1e-4) {
    panic("the average time is {stamps.mean(x => x)}")
  }

  weights = [0.118463, 0.239314, 0.284444, 0.239314, 0.118463]
  for (size, tolerance, first) in [(1_000_000, 1e-12, 0.04690958), (60_000_000, 1e-9, 0.04691007)] {
    values = List.filled_by(size, k => F64(k) / F64(size))
    rule = quadrature.from_sample(values, 5, Options { tolerance })
    is_right = (rule.degree, rule.outcome) == (9, :as_requested)
      and rule.nodes[0].is_near(first, 5e-9)
      and every k, weight in weights { rule.weights[k].is_near(weight, 5e-7) }

    if not is_right { panic("{size} values get {rule.nodes} with {rule.weights}") }
  }
}
