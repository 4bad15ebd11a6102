import math { tau }
import quadrature { Ends, Options, Rule, convert, from_density, from_sample, sparse_grid }
import random
import ./checks { expect_bands_add_up, expect_near, expect_well_formed }
import ./fixtures { Shape, bell, draw, infinity, one_to_ten }

fn normal(count: Int) -> Rule { from_density(bell, -infinity, infinity, count) }

fn even(count: Int, options: Options = Options {}) -> Rule {
  from_density(_ => 1.0, 0.0, 1.0, count, options)
}

fn celsius() -> Rule { from_sample([0.0, 10.0, 10.0, 30.0], 5) }

fn cut_sample() -> Rule { from_sample(one_to_ten, 4, Options { cuts: [4.5] }) }

fn pareto() -> Rule {
  from_density(x => 1.0 / (x * x), 1.0, infinity, 9, Options { cuts: [2.0, 10.0] })
}

fn edges_of(rule: Rule) -> List<(F64, F64)> { rule.bands.map(band => (band.low, band.high)) }

test "a standard normal becomes any normal" {
  rule = convert(normal(3), 5.0, 20.0)
  expect_near(rule.nodes, [11.339746, 20.0, 28.660254], 5e-7)
  expect_near(rule.weights, [1.0 / 6.0, 2.0 / 3.0, 1.0 / 6.0], 1e-12)
  expect (rule.degree, rule.outcome, rule.low, rule.high) == (5, :as_requested, -infinity, infinity)
  expect rule.total_weight.is_near(tau.sqrt(), 1e-12) and rule.mean(x => x * x).is_near(425.0, 1e-9)
}

test "a whole sample stays whole" {
  rule = convert(celsius(), 1.8, 32.0)
  expect rule.nodes == [32.0, 50.0, 86.0] and rule.weights == [0.25, 0.5, 0.25]
  expect (rule.outcome, rule.low, rule.high, rule.total_weight) == (:whole_sample, 32.0, 86.0, 4.0)
}

test "a density keeps its fixed ends and its total weight, and can be converted back" {
  rule = convert(even(3, Options { ends: :both }), 4.0, 2.0)
  expect_near(rule.nodes, [2.0, 4.0, 6.0], 1e-13)
  expect_near(rule.weights, [1.0 / 6.0, 2.0 / 3.0, 1.0 / 6.0], 1e-13)
  expect (rule.degree, rule.ends, rule.nodes[0], rule.nodes[2]) == (3, :both, 2.0, 6.0)
  expect rule.total_weight.is_near(1.0, 1e-13) and rule.integral(x => x).is_near(4.0, 1e-12)
  expect_near(convert(rule, 0.25, -0.5).nodes, [0.0, 0.5, 1.0], 1e-13)
}

test "the bands are converted too" {
  rule = convert(cut_sample(), 2.0, 1.0)
  (left, right) = (5.0.sqrt(), (35.0 / 3.0).sqrt())
  expect_near(rule.nodes, [6.0 - left, 6.0 + left, 16.0 - right, 16.0 + right], 1e-13)
  expect_near(rule.weights, [0.2, 0.2, 0.3, 0.3], 1e-14)
  expect_near(rule.bands.map(band => band.share), [0.4, 0.6], 1e-14)
  expect edges_of(rule) == [(3.0, 10.0), (10.0, 21.0)] and rule.degree == 3
  expect rule.mean(x => max(x - 10.0, 0.0)).is_near(3.6, 1e-13)
}

test "a limited rule stays limited" {
  rule = convert(pareto(), 1000.0, 0.0)
  expect (rule.nodes.size, rule.degree, rule.outcome) == (7, 0, :limited_by_density)
  expect rule.bands.map(band => band.low) == [1000.0, 2000.0, 10_000.0]
  expect rule.mean(x => min(max(x - 2000.0, 0.0), 8000.0)).is_near(1609.4379, 5e-5)
}

test "converted rules go into a grid" {
  rules = [convert(normal(3), 5.0, 20.0), convert(cut_sample(), 2.0, 1.0)]
  mean = sparse_grid(rules, 3).mean(point => point[0].powi(2) * max(point[1] - 10.0, 0.0))
  expect mean.is_near(1530.0, 1e-9)
  expect sparse_grid(rules, 4) fails :rule_too_small(1)
}

test "a scale of 1 and a shift of 0 change nothing, and nor does mirroring twice" {
  for built in [normal(3), celsius(), even(3, Options { ends: :both }), cut_sample(), pareto()] {
    for rule in [built, convert(built, 1.8, 32.0)] {
      expect convert(rule, 1.0, 0.0) == rule
      expect convert(convert(rule, -1.0, 0.0), -1.0, 0.0) == rule
    }
  }
}

test "a scale or a shift that isn't finite is refused" {
  bad = each(F64.nan(), infinity, -infinity)
  expect convert(celsius(), bad, 0.0) fails :bad_scale
  expect convert(celsius(), 1.0, bad) fails :bad_shift
}

test "a negative scale turns the nodes, the bands and the fixed end around" {
  cost = from_density(x => (-x).exp(), 0.0, infinity, 6, Options { ends: :low, cuts: [2.0] })
  margin = convert(cost, -1.0, 10.0)
  expect margin.nodes == cost.nodes.reversed().map(x => 10.0 - x)
  expect margin.weights == cost.weights.reversed()
  expect (margin.ends, margin.low, margin.high, margin.nodes[5]) == (:high, -infinity, 10.0, 10.0)
  expect edges_of(margin) == [(-infinity, 8.0), (8.0, 10.0)]
  expect margin.bands.map(band => (band.degree, band.ends)) == [(5, :neither), (4, :high)]

  grid = sparse_grid([margin] + List.filled(4, even(3)), 4)
  expect grid.points.any(point => point[0] == 10.0)
  expect grid.mean(point => max(8.0 - point[0], 0.0).powi(4)).is_near(24.0 * (-2.0).exp(), 1e-9)
}

test "a conversion that overflows is refused" {
  sign = each(1.0, -1.0)
  expect convert(normal(3), sign * 1.5e308, 0.0) fails :overflow
  expect convert(normal(3), 1e307, sign * 1.7e308) fails :overflow

  // Only the range's end overflows, and its band has no weight.
  wide = from_density(x => (-x).exp(), 0.0, 1e300, 2, Options { cuts: [1e4] })
  expect convert(wide, sign * 1e10, 0.0) fails :overflow
}

test "nodes that would meet are refused, in one band or across two" {
  expect convert(normal(3), each(0.0, -0.0, 1e-20), 1.0) fails :nodes_collide
  close = from_sample([0.3, 0.1 + 0.2], 2, Options { cuts: [each(0.3, 9.0)] })
  expect convert(close, 1.0, 32.0) fails :nodes_collide
}

test "a lone node has none to meet at a scale of 0" {
  rule = convert(normal(1), 0.0, 7.0)
  expect rule.nodes == [7.0] and edges_of(rule) == [(-infinity, infinity)]
  expect convert(from_sample([3.0], 1), 0.0, 7.0) == from_sample([7.0], 1)
}

test "a node that would land on a cut is refused, but one that's on it stays there" {
  (scale, side) = (each(1.8, -1.8), each(1.0, -1.0))
  beside = from_sample([-1.0, side * 1e-20, 1.0], 3, Options { cuts: [0.0] })
  expect convert(beside, scale, 32.0) fails :nodes_collide

  on_cut = convert(from_sample([-1.0, 0.1, 1.0], 3, Options { cuts: [0.1] }), scale, 32.0)
  cut = scale * 0.1 + 32.0
  expect on_cut.nodes[1] == cut and edges_of(on_cut)[1] == (cut, cut)
}

test "two cuts with no weight between them may become one" {
  rule = from_sample([-0.5, 0.0], 2, Options { cuts: [0.0, -1e-141] })
  expect convert(rule, 1.0, -1.0) == from_sample([-1.5, -1.0], 2, Options { cuts: [-1.0] })
}

test "a density's node may not land on a cut at its end" {
  rule = from_density(x => (-x * 1e20).exp(), 0.0, 1.0, 1, Options { cuts: [0.0] })
  expect convert(rule, each(1.0, -1.0), 1.0) fails :nodes_collide
}

test "a sample's node that has settled beside an outlier may land on it" {
  rule = from_sample(draw(:with_outlier, 100, 1), 2)
  expect rule.nodes[1] < rule.high

  shifted = convert(rule, 1.0, 1.7e12)
  expect shifted.nodes[1] == shifted.high
}

test "seconds become timestamps, and those become other timestamps" {
  length = each(86_400.0, 60.0, 2.0)
  seconds = from_density(x => x, 0.0, length, each(1, 2, 10))
  stamps = convert(seconds, 1.0, 1.7e9)
  for (rule, unit) in [(stamps, 1.0), (convert(stamps, 1000.0, 0.0), 1000.0)] {
    expect rule.degree == seconds.degree
    expect rule.mean(x => x / unit - 1.7e9).is_near(length * 2.0 / 3.0, 1e-6 * length)
  }

  expect_near(convert(stamps, 1.0, -1.7e9).nodes, seconds.nodes, 2e-7)
}

test "a conversion whose rounding would make the degree untrue is refused" {
  heavy_tail = from_density(x => (1.0 + x).powi(-9), 0.0, infinity, each(1, 3))
  lone = from_sample([0.0, 0.2, 0.7], 1)
  for rule in [even(3), normal(3), heavy_tail, lone] {
    expect convert(rule, 1.0, 1e13) fails :too_coarse
    expect convert(rule, -1e-320, 0.0) fails :too_coarse
  }
}

test "a narrow band's rounding is judged by its own width" {
  expect convert(even(6), 1.0, 1e8).degree == 11
  expect convert(even(6, Options { cuts: [0.5, 0.50001] }), 1.0, 1e8) fails :too_coarse
}

test "coarse F64s do no harm to a whole sample, to degree 0, or to nodes that they fit exactly" {
  values = [0.0, 0.3, 1.0]
  expect convert(from_sample(values, 3), 1.0, 1e15) == from_sample(values.map(x => x + 1e15), 3)

  no_mean = from_density(x => 1.0 / (x * x), 1.0, infinity, 1)
  expect convert(no_mean, 1.0, 1e15).degree == 0
  expect convert(even(2, Options { ends: :both }), 1.0, 1e15).nodes == [1e15, 1e15 + 1.0]
}

test "a loose tolerance allows more rounding, and a strict one still allows what's forgiven" {
  expect convert(even(3), 1.0, 1e12) fails :too_coarse
  expect convert(even(3, Options { tolerance: 0.01 }), 1.0, 1e12).degree == 5
  expect convert(even(3, Options { tolerance: 1e-13 }), 1.8, 1e6).degree == 5
}

test "rounding can't build up unnoticed over many conversions" {
  // Each of these shifts is lost to rounding.
  var rule = convert(even(3), 1.0, 1e8), lost = 0.0
  for _ in 0..1000 {
    rule = convert(rule, 1.0, 5e-9) catch :too_coarse { break }
    lost += 5e-9
  }

  expect 1e-7 < lost < 1e-6
}

test "however far a rule is shifted, its degree is true of the data or it's refused" (seed: u8) {
  var rng = random.new(seed)
  values = draw(Shape.all[seed % 6], 61, seed).sorted()
  options = Options { ends: Ends.all[rng.below(4)], tolerance: each(1e-9, 1e-3, 0.1) }
  rule = from_sample(values, options.ends.fewest_nodes() + rng.below(6), options)
  (median, width) = (values[30], rule.high - rule.low)
  for digits in 3..18 {
    shift = width * 10.0.powi(digits)
    found = convert(rule, 1.0, shift) catch problem {
      expect digits > 9 and problem is :too_coarse | :nodes_collide
      continue
    }

    for k in 1..=found.degree {
      units = values.map(x => (x - median) / width)
      size = units.sum(u => u.abs().powi(k)) / 61.0
      slope = F64(k) * units.sum(u => u.abs().powi(k - 1)) / 61.0
      expect found
        .mean(y => ((y - shift - median) / width).powi(k))
        .is_near(units.sum(u => u.powi(k)) / 61.0, options.tolerance * size + 1e-6 * slope)
    }
  }
}

// Checks all that a conversion promises of the rule that it returns.
fn expect_conversion(rule: Rule, cuts: [F64], scale: F64, shift: F64, found: Rule) {
  expect_well_formed(found, found.low, found.high)
  expect_bands_add_up(found)
  expect (found.nodes.size, found.degree, found.outcome, found.tolerance, found.total_weight)
    == (rule.nodes.size, rule.degree, rule.outcome, rule.tolerance, rule.total_weight)
  expect [rule.low, rule.high].map(x => scale * x + shift).sorted() == [found.low, found.high]
  for k, node in rule.nodes {
    expect found.mean(y => F64(Int(y == scale * node + shift))) == rule.weights[k]
    expect cuts.map(cut => scale * cut + shift).has(scale * node + shift) == cuts.has(node)
  }
}

test "an ordinary conversion is never refused, and averages as the original does" (seed: u8) {
  var rng = random.new(seed)
  values = draw(Shape.all[seed % 6], 60, seed)
  cuts = List.filled_by(rng.below(3), _ => values[rng.below(60)] + 0.01 * F64(rng.below(2)))
  rule = from_sample(values, 5 + rng.below(20), Options { cuts, ends: each(Ends.all) })
  scale = rng.normal() * 10.0.powi(rng.between(-100, 100))
  shift = scale * 1000.0 * rng.normal()
  expect_conversion(rule, cuts, scale, shift, convert(rule, scale, shift))
}

test "any conversion gives a sound rule or is refused" (
  numbers: List<F64>,
  places: List<F64>,
  scale: F64,
  shift: F64,
) {
  values = numbers.filter(x => x.is_finite())
  (low, high) = (values.min() else return, values.max() else return)
  cuts = copy places.filter(x => low <= x <= high).first_items(2)
  rule = from_sample(values, 6, Options { cuts, ends: each(Ends.all) })
  expect convert(rule, 1.0, 0.0) == rule

  found = convert(rule, scale, shift) catch _ { return }
  expect_conversion(rule, cuts, scale, shift, found)
  expect sparse_grid([found], min(found.degree, 3)).weights.sum().is_near(1.0, 1e-9)
}
