// How a rule or a grid runs a model.

import quadrature { from_sample, sparse_grid }

type Crashed {}

test "a rule runs its model once at each node, in order" {
  var runs = List<F64>()
  mean = from_sample([3.0, 1.0, 2.0, 1.0], 3).mean(x => {
    runs.push(x)
    x
  })

  expect mean == 1.75 and runs == [1.0, 2.0, 3.0]
}

fn crashing_model(x: F64) -> F64 {
  if x > 1.0 { fail Crashed {} } else { x }
}

test "a model's failure reaches the caller" {
  expect from_sample([1.0, 2.0], 2).mean(crashing_model) fails Crashed {}
}

test "a grid stops at its model's first failure, which reaches the caller" {
  grid = sparse_grid([from_sample([1.0, 2.0], 2), from_sample([10.0, 20.0], 2)], 3)
  expect grid.points == [[1.0, 10.0], [1.0, 20.0], [2.0, 10.0], [2.0, 20.0]]

  var runs = List<List<F64>>()
  expect grid.mean(point => {
    runs.push(point)
    if runs.size == 2 { fail Crashed {} } else { 0.0 }
  }) fails Crashed {}

  expect runs == [[1.0, 10.0], [1.0, 20.0]]
}

test "a model that's infinite at a node has an infinite average" {
  rule = from_sample([0.0, 1.0, 2.0], 3)
  expect rule.mean(x => 1.0 / x) == F64.infinity()
  expect sparse_grid([rule], 5).mean(point => 1.0 / point[0]) == F64.infinity()
}
