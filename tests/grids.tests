import quadrature {
  Ends, Grid, Options, from_density, from_sample, from_weighted_sample, sparse_grid,
}
import random
import ./checks { power_beside, share_a_band, weighted_mean }
import ./fixtures { Shape, draw, ones }

// Lists each way to give `inputs` exponents that add up to at most `degree`.
fn exponents(inputs: Int, degree: Int) -> List<List<Int>> {
  var all: List<List<Int>> = [[]]
  for _ in 0..inputs {
    all = all.flat_map(start => List.filled_by(degree - start.sum() + 1, k => start + [k]))
  }

  all
}

fn monomial(point: [F64], powers: [Int]) -> F64 {
  var product = 1.0
  for k, x in point { product *= x.powi(powers[k]) }
  product
}

// For independent inputs, a monomial's mean is the product of its factors' means.
fn expect_total_degree(grid: Grid, samples: [List<F64>]) {
  for powers in exponents(samples.size, grid.degree) {
    var wanted = 1.0, size = 1.0
    for k, values in samples {
      wanted *= weighted_mean(values, ones(values.size), x => x.powi(powers[k]))
      size *= weighted_mean(values, ones(values.size), x => x.abs().powi(powers[k]))
    }

    expect grid.mean(point => monomial(point, powers)).is_near(wanted, 1e-9 * size)
  }
}

// A sample of 1 to 4 values makes a short ladder, and one of 30 a full one.
table Length | size: Size {
  one        | 1
  two        | 2
  four       | 4
  thirty     | 30
  forty      | 40
}

data Input { shape: Shape, length: Length, ends: Ends }
type Inputs = List<Input> where 1 <= it.size <= 5
type Degree = Int where 0 <= it <= 6

test "a grid is right for every monomial up to its degree" (inputs: Inputs, degree: Degree) {
  samples = List.filled_by(inputs.size, k => draw(inputs[k].shape, inputs[k].length.size, k))
  rules =
    List.filled_by(inputs.size, k => from_sample(samples[k], 5, Options { ends: inputs[k].ends }))
  grid = sparse_grid(rules, degree)
  expect grid.degree == degree and grid.points.size == grid.weights.size
  expect_total_degree(grid, samples)
  expect Set.of(grid.points.map(point => "{point}")).size == grid.points.size
  for point in grid.points {
    expect point.size == inputs.size
    for k, x in point { expect rules[k].low <= x <= rules[k].high }
  }
}

test "a grid that mixes few-valued inputs with others is sparse, and right" {
  samples = [2, 30, 3, 30, 1, 30, 30].map(size => draw(:skewed, size, size))
  grid = sparse_grid(samples.map(values => from_sample(values, 4)), each(5, 6))
  expect grid.weights.any(weight => weight < 0.0)
  expect_total_degree(grid, samples)
}

test "normal inputs take as many points as Heiss and Winschel's table says" {
  (inputs, degree, size) =
    each((5, 3, 11), (5, 5, 61), (5, 7, 241), (10, 5, 221), (10, 7, 1581), (20, 5, 841))
  rule = from_density(x => (-(x - 7.0).powi(2) / 2.0).exp(), -F64.infinity(), F64.infinity(), 4)
  grid = sparse_grid(List.filled(inputs, rule), degree)
  expect grid.points.size == size
  expect grid.mean(point => (point.sum() - 7.0 * F64(inputs)).powi(2)).is_near(F64(inputs), 1e-9)
}

test "the full product is used when it's no larger" {
  rule = from_density(_ => 1.0, 0.0, 1.0, 8)
  grid = sparse_grid([rule, rule], 9)
  expect grid.points.size == 25 and grid.weights.all(weight => weight > 0.0)
  expect sparse_grid([rule], 15).points.map(point => point[0]) == rule.nodes
}

test "an input's fixed ends are in the grid" {
  rule = from_density(_ => 1.0, 2.0, 3.0, 4, Options { ends: :both })
  grid = sparse_grid(List.filled(6, rule), each(2, 3, 5))
  expect grid.points.any(point => point[4] == 2.0) and grid.points.any(point => point[4] == 3.0)
}

test "a fixed end that's far beyond the weight doesn't spoil the grid's degree" {
  (high, ends) = (each(20.0, 100.0, 1e3, 1e6), each(Ends.high, Ends.both))
  rule = from_density(x => (-x).exp(), 0.0, high, 6, Options { ends })
  grid = sparse_grid(List.filled(5, rule), 9)
  expect grid.weights.any(weight => weight < 0.0) and grid.points.any(point => point[0] == high)
  for powers in exponents(2, 9) {
    wanted = rule.mean(x => x.powi(powers[0])) * rule.mean(x => x.powi(powers[1]))
    expect grid.mean(point => monomial(point[..2], powers)).is_near(wanted, 1e-9 * wanted)
  }
}

test "a grid is right for weighted samples whose far values barely count" (seed: u8) {
  values = draw(each(Shape.all), 40, seed)
  weights = values.map(x => (1.0 + x.abs()).powi(-12))
  rule = from_weighted_sample(values, weights, 5, Options { ends: each(Ends.all) })
  grid = sparse_grid(List.filled(5, rule), 7)
  for k in 0..=7 {
    wanted = weighted_mean(values, weights, x => x.powi(k))
    size = weighted_mean(values, weights, x => x.abs().powi(k))
    expect grid.mean(point => point[2].powi(k)).is_near(wanted, 1e-9 * size)
  }
}

test "fixed ends are in the grid however far out they are" {
  rule = from_density(x => (-x * x).exp(), -1e5, 1e5, 6, Options { ends: :both })
  grid = sparse_grid(List.filled(6, rule), 5)
  expect grid.points.any(point => point[4] == -1e5) and grid.points.any(point => point[4] == 1e5)
}

test "an input that's only nearly symmetric keeps its skew" {
  skew = each(1e-6, 1e-7, 1e-8)
  values = List.filled_by(21, k => F64(k - 10) / 10.0).map(x => x + skew * x * x)
  grid = sparse_grid(List.filled(5, from_sample(values, 3)), 5)
  expect_total_degree(grid, List.filled(5, values))
}

test "a grid's smaller rules are held to their input's tolerance" {
  // These F64s are 1/64 apart, which is too coarse for any rule but the whole sample.
  offsets = List.filled_by(12, k => F64(k * k))
  grid = sparse_grid([from_sample(offsets.map(x => 1e14 + x), 12)], 3)
  expect grid.mean(point => point[0] - 1e14).is_near(offsets.sum() / 12.0, 1e-9)
}

test "whole samples reach any degree" {
  grid = sparse_grid(List.filled(3, from_sample([0.0, 1.0], 2)), Int.max_value())
  expect grid.weights == List.filled(8, 0.125)
}

test "an input whose smaller rules are broken by rounding is used whole" {
  samples = List.filled_by(4, k => if k == 0 { [1e16, 1e16 + 2.0] } else { draw(:normal, 9, k) })
  grid = sparse_grid(samples.map(values => from_sample(values, 2)), 3)
  expect grid.mean(point => point[0] - 1e16).is_near(1.0, 1e-12)
}

test "an input none of whose smaller rules can be verified is used whole" {
  values = List.filled_by(each(16..=20), k => F64(k))
  rule = from_sample(values, 20, Options { tolerance: 1e-17 })
  expect_total_degree(sparse_grid([rule, rule], 3), [values, values])
}

test "a grid that can't be built is refused" {
  (large, small) = (from_density(_ => 1.0, 0.0, 1.0, 3), from_density(_ => 1.0, 0.0, 1.0, 2))
  expect sparse_grid([], 1) fails :no_inputs
  expect sparse_grid([large], -1) fails :bad_degree
  expect sparse_grid([large, small], 4) fails :rule_too_small(1)
}

type CutCount = Int where 0 <= it <= 2
data CutInput { shape: Shape, length: Length, ends: Ends, cuts: CutCount }
type CutInputs = List<CutInput> where 1 <= it.size <= 3

test "a grid is right within each combination of bands" (
  inputs: CutInputs,
  degree: Degree,
  seed: u8,
) {
  // The uncut inputs are enough to make it sparse.
  uncut = CutInput { shape: :skewed, length: :thirty, ends: :neither, cuts: 0 }
  all = inputs + List.filled(4 - inputs.size, uncut)
  samples = List.filled_by(4, k => draw(all[k].shape, all[k].length.size, k))

  // The second cut is on a value.
  cuts = List.filled_by(4, k => {
    copy [samples[k].sum() / F64(samples[k].size), samples[k][0]].first_items(all[k].cuts)
  })

  rules = List.filled_by(4, k => from_sample(samples[k], 16, Options {
    ends: all[k].ends,
    cuts: cuts[k],
  }))

  grid = sparse_grid(rules, degree)
  var rng = random.new(seed)
  monomials = exponents(4, degree)
  for _ in 0..10 {
    powers = monomials[rng.below(monomials.size)]
    places = samples.map(values => values[rng.below(values.size)])
    var wanted = 1.0, size = 1.0
    for k, values in samples {
      terms = values.map(x => power_beside(places[k], cuts[k], x, powers[k]))
      wanted *= terms.sum() / F64(values.size)
      size *= terms.sum(term => term.abs()) / F64(values.size)
    }

    found = grid.mean(point => {
      is_inside = every k in 0..4 { share_a_band(point[k], places[k], cuts[k]) }
      if is_inside { monomial(point, powers) } else { 0.0 }
    })

    expect found.is_near(wanted, 1e-9 * size)
  }
}

test "a grid of degree 0 or 1 has a point for each combination of bands, even of whole samples" {
  options = Options { cuts: [2.5], ends: each(Ends.all) }
  rule = from_sample([1.0, 2.0, 3.0, 5.0], 4, options)
  grid = sparse_grid([rule, rule], each(0, 1))
  expect grid.points == [[1.5, 1.5], [1.5, 4.0], [4.0, 1.5], [4.0, 4.0]]
  expect grid.weights == [0.25, 0.25, 0.25, 0.25]
}

test "the values on a cut cost a grid no more than the other inputs' points" {
  cut = from_sample(List.filled_by(21, k => F64(k)), 4, Options { cuts: [0.0] })
  even = from_density(_ => 1.0, 0.0, 1.0, 3)
  expect sparse_grid([cut] + List.filled(5, even), 5).points.size
    == [5, 6].sum(inputs => sparse_grid(List.filled(inputs, even), 5).points.size)
}
