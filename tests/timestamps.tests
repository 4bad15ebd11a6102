// Data that's far from 0, where rounding a node to an F64 moves it by a small share of the range.

import quadrature { from_sample }
import ./checks { expect_near }

test "seconds that are crowded at the start get all of their nodes" {
  rule = from_sample(List.filled_by(1000, k => 1.7e9 + F64(1000 / (k + 1))), 10)
  expect (rule.degree, rule.outcome) == (19, :as_requested)
  expect rule.weights[0].is_near(0.819415, 5e-7)
  expect_near(
    rule.nodes.map(x => x - 1.7e9),
    [1.515, 10.622, 37.291, 80.502, 134.681, 191.674, 249.433, 332.996, 500.0, 1000.0],
    5e-4,
  )
}

test "two bursts of milliseconds get all of their nodes" {
  values = List.filled_by(200, k => 1.7e12 + F64(k / 100 * 60_000 + k % 100))
  (eight, three) = (from_sample(values, 8), from_sample(values, 3))
  expect (eight.degree, eight.outcome) == (15, :as_requested)
  expect_near(
    eight.nodes.map(x => x - 1.7e12),
    [6.44, 32.48, 66.47, 92.54, 60006.46, 60032.53, 60066.52, 60092.56],
    5e-3,
  )

  expect (three.degree, three.outcome) == (5, :as_requested)
  expect_near(three.nodes.map(x => x - 1.7e12), [49.43, 30049.5, 60049.57], 5e-3)
}
