// Rounding mustn't build up with the number of terms in a sum. These use equal terms, whose errors
// all lean one way, and allow no more than a few dozen roundings.

import quadrature { Ends, Options, from_density, from_sample, sparse_grid }
import ./checks { expect_moments, expect_near }
import ./fixtures { Shape, draw, ones }

test "evenly spaced values get their rule at a strict tolerance" {
  values = List.filled_by(100_000, k => F64(k) / 100_000.0)
  rule = from_sample(values, 5, Options { tolerance: 1e-12 })
  expect (rule.degree, rule.outcome) == (9, :as_requested)
  expect rule.nodes[0].is_near(0.04690508, 5e-9)
  expect_near(rule.weights, [0.118463, 0.239314, 0.284444, 0.239314, 0.118463], 5e-7)
}

test "a large sample is as accurate as a small one" (seed: u8) {
  size = 10_000 + 77 * Int(seed)
  values = if seed % 2 == 0 {
    List.filled_by(size, k => F64(k) / F64(size))
  } else {
    draw(Shape.all[seed / 2 % 3], size, seed)
  }

  rule = from_sample(values, 3, Options { ends: Ends.all[seed / 6 % 4], tolerance: 1e-13 })
  expect rule.outcome == :as_requested and rule.weights.sum().is_near(1.0, 5e-15)
  expect_moments(rule, values, ones(size), 0.0, 1e-13)
}

test "a density of many pieces is as accurate as one of few" {
  breaks = List.filled_by(each(30, 100), k => 1.0 + F64(k) / 101.0)
  rule = from_density(_ => 1.0, 1.0, 2.0, 2, Options { breaks, tolerance: 1e-13 })
  expect rule.outcome == :as_requested and rule.weights.sum().is_near(1.0, 5e-15)
}

test "an average of many nodes or points is as accurate as one of few" (extra: u8) {
  side = 100 + Int(extra) / 4
  long = from_sample(List.filled_by(side * side, k => F64(k)), side * side)
  expect long.mean(_ => 1.0).is_near(1.0, 5e-15)

  // Each value is a band, so the grid has every pair of them.
  values = List.filled_by(side, k => F64(k))
  short = from_sample(values, side, Options { cuts: values })
  expect sparse_grid([short, short], 1).mean(_ => 1.0).is_near(1.0, 5e-15)
}
