import quadrature { Ends, Options, from_sample }
import ./checks { expect_interlacing, expect_moments, expect_near, expect_well_formed }
import ./fixtures { Shape, coarse, draw, ones }

test "both ends of five even values leave a node in the middle" {
  rule = from_sample([-2.0, -1.0, 0.0, 1.0, 2.0], 3, Options { ends: :both })
  expect_near(rule.nodes, [-2.0, 0.0, 2.0], 1e-15)
  expect_near(rule.weights, [0.25, 0.5, 0.25], 1e-15)
  expect (rule.degree, rule.outcome) == (3, :as_requested)
}

test "a fixed end is a node exactly, and costs one degree" (seed: u8) {
  values = draw(each(Shape.all), 200, seed)
  (ends, fixed) = each((Ends.low, 1), (Ends.high, 1), (Ends.both, 2))
  count = [2, 3, 8, 15][seed % 4]
  rule = from_sample(values, count, Options { ends })
  expect (rule.nodes.size, rule.outcome) == (count, :as_requested)
  expect rule.degree == 2 * count - 1 - fixed
  expect ends is :high or rule.nodes.first() == values.min()
  expect ends is :low or rule.nodes.last() == values.max()
  expect_well_formed(rule, values.min() else 0.0, values.max() else 0.0)
  expect_moments(rule, values, ones(200), 0.0, 1e-9)
  expect_interlacing(rule, values, ones(200))
}

test "a rule may have just one node fewer than the sample has values" {
  values = List.filled_by(30, k => F64(k * k))
  rule = from_sample(values, 29, Options { ends: each(Ends.all) })
  expect rule.outcome == :as_requested
  expect_moments(rule, values, ones(30), 400.0, 1e-9)
}

test "the smallest rules are the ends alone" {
  values = [1.0, 2.0, 6.0]
  low = from_sample(values, 1, Options { ends: :low })
  expect low.nodes == [1.0] and low.degree == 0
  expect from_sample(values, 1, Options { ends: :high }).nodes == [6.0]
  expect_near(from_sample(values, 2, Options { ends: :both }).weights, [0.6, 0.4], 1e-15)
  expect from_sample(values, 1, Options { ends: :both }) fails :too_few_nodes
  expect from_sample([3.0, 3.0], 2, Options { ends: :both }).nodes == [3.0]
}

test "a rule that rounding has cut short keeps its ends" {
  rule = from_sample(coarse, 6, Options { ends: :both })
  expect rule.outcome == :limited_by_rounding
  expect rule.nodes.first() == coarse.first() and rule.nodes.last() == coarse.last()
}
