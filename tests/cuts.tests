import quadrature { Ends, Options, from_density, from_sample, from_weighted_sample }
import random
import ./checks {
  expect_bands_add_up, expect_near, expect_well_formed, power_beside, share_a_band, weighted_mean,
}
import ./fixtures { Shape, coarse, draw, one_to_ten }

test "an uncut rule has one band" {
  options = Options { ends: each(Ends.all) }
  rules = [
    from_sample([1.0, 2.0, 4.0], 3, options),
    from_sample([1.0, 2.0, 4.0, 8.0], 3, options),
    from_density(x => x, 1.0, 2.0, 3, options),
  ]

  for rule in rules {
    [band] = rule.bands else panic("not one band")
    expect (band.low, band.high, band.share) == (rule.low, rule.high, 1.0)
    expect (band.count, band.degree, band.outcome) == (3, rule.degree, rule.outcome)
  }
}

test "each side of a cut gets its own Gaussian rule" {
  rule = from_sample(one_to_ten, 4, Options { cuts: [4.5] })
  (left, right) = (1.25.sqrt(), (35.0 / 12.0).sqrt())
  expect_near(rule.nodes, [2.5 - left, 2.5 + left, 7.5 - right, 7.5 + right], 1e-14)
  expect_near(rule.weights, [0.2, 0.2, 0.3, 0.3], 1e-14)
  expect (rule.degree, rule.outcome, rule.total_weight) == (3, :as_requested, 10.0)
  expect rule.bands.map(band => (band.low, band.high)) == [(1.0, 4.5), (4.5, 10.0)]
}

test "a spare node goes to the leftmost band, and the rule's degree is the lowest" {
  rule = from_sample(one_to_ten, 5, Options { cuts: [4.5] })
  expect_near(rule.nodes[..3], [1.0682179, 2.5, 3.9317821], 1e-7)
  expect rule.bands.map(band => band.degree) == [5, 3] and rule.degree == 3
}

test "too small a count is refused, with how many nodes are needed" {
  options = Options { cuts: [4.5], ends: each(Ends.all) }
  expect from_sample(one_to_ten, each(1, 0, Int.min_value()), options) fails :too_few_for_bands(2)
  expect from_sample(one_to_ten, 0, Options { cuts: [50.0] }) fails :too_few_nodes
}

test "a cut that's NaN is refused" {
  expect from_sample(one_to_ten, 4, Options { cuts: [4.5, F64.nan()] }) fails :bad_cut(1)
}

const losses = [0.0, 0.0, 0.0, 0.0, 1.0, 2.0, 3.0, 4.0, 5.0, 9.0]

test "values on a cut are a band of their own, and an empty band is left out" {
  rule = from_sample(losses, 4, Options { cuts: [6.0, 0.0, 7.0, 6.0, 50.0] })
  expect_near(rule.nodes, [0.0, 3.0 - 2.0.sqrt(), 3.0 + 2.0.sqrt(), 9.0], 1e-14)
  expect_near(rule.weights, [0.4, 0.25, 0.25, 0.1], 1e-14)
  expect_near(rule.bands.map(band => band.share), [0.4, 0.5, 0.1], 1e-14)
  expect (rule.degree, rule.outcome) == (3, :as_requested)
  expect rule.bands.map(band => (band.low, band.high, band.count, band.degree, band.outcome)) == [
    (0.0, 0.0, 1, 1, :whole_sample),
    (0.0, 6.0, 2, 3, :as_requested),
    (7.0, 9.0, 1, 1, :whole_sample),
  ]

  expect rule.mean(x => if x > 0.0 { 1.0 } else { 0.0 }).is_near(0.6, 1e-14)
  expect rule.mean(x => if x >= 0.0 { 1.0 } else { 0.0 }).is_near(1.0, 1e-14)
}

test "a rule whose bands are all whole is the whole sample" {
  count = each(7, 20, Int.max_value())
  rule = from_sample(losses, count, Options { cuts: [6.0, 0.0, 7.0, 6.0, 50.0] })
  uncut = from_sample(losses, count)
  expect rule.nodes == uncut.nodes and rule.weights == uncut.weights
  expect (rule.nodes.size, rule.degree, rule.outcome) == (7, 13, :whole_sample)
}

test "cuts outside a sample's range are ignored" {
  options = Options { cuts: [11.0, -F64.infinity(), 0.0, F64.infinity()] }
  expect from_sample(one_to_ten, 4, options) == from_sample(one_to_ten, 4)
}

test "a band that rounding limits costs the others nothing, and keeps its spare nodes" {
  values = List.filled_by(20, k => F64(k)) + coarse
  rule = from_sample(values, 10, Options { cuts: [19.5] })
  expect rule.bands.map(band => (band.count, band.degree, band.outcome))
    == [(5, 9, :as_requested), (2, 3, :limited_by_rounding)]
  expect_bands_add_up(rule)
}

test "each band of a sample has its own degree, however rare it is" (seed: u8) {
  var rng = random.new(seed)
  values = draw(Shape.all[seed % 6], 60, seed)
  ends = each(Ends.all)

  // Some cuts are on a value, and the values beyond the first cut barely count.
  cuts = List.filled_by(1 + rng.below(3), _ => values[rng.below(60)] + 0.01 * F64(rng.below(2)))
  weights = values.map(x => (0.1 + rng.float()) * if x > cuts[0] { 1e-200 } else { 1.0 })
  count = 7 + rng.below(9)
  rule = from_weighted_sample(values, weights, count, Options { cuts, ends })
  expect (rule.nodes.size, rule.outcome) == (count, :as_requested)
  expect_well_formed(rule, rule.low, rule.high)
  expect_bands_add_up(rule)
  expect ends is :neither | :high or rule.nodes.first() == values.min()
  expect ends is :neither | :low or rule.nodes.last() == values.max()
  for band in rule.bands {
    middle = (band.low + band.high) / 2.0
    for k in 0..=band.degree {
      wanted = weighted_mean(values, weights, x => power_beside(middle, cuts, x, k))
      size = weighted_mean(values, weights, x => power_beside(middle, cuts, x, k).abs())
      expect rule.mean(x => power_beside(middle, cuts, x, k)).is_near(wanted, 1e-9 * size)
    }
  }
}

test "no node strays from its band, and no band goes without one" (
  pairs: List<(F64, F64, Bool)>,
  places: List<F64>,
  extra: u8,
) {
  usable = pairs.filter(((x, w, _)) => x.is_finite() and w.is_finite() and w != 0.0)
  if usable.is_empty() { return }

  (values, weights) = (usable.map(pair => pair.0), usable.map(pair => pair.1.abs()))
  on_values = usable.filter(pair => pair.2).map(pair => pair.0)
  cuts = places.filter(x => not x.is_nan()).first_items(3) + on_values.first_items(2)
  distinct = from_weighted_sample(values, weights, values.size).nodes
  var needed = 1
  for k in 1..distinct.size {
    needed += Int(not share_a_band(distinct[k - 1], distinct[k], cuts))
  }

  options = Options { cuts, ends: each(Ends.all) }
  count = max(needed, options.ends.fewest_nodes()) + Int(extra) % 8
  rule = from_weighted_sample(values, weights, count, options)
  expect_well_formed(rule, distinct[0], distinct[distinct.size - 1])
  expect_bands_add_up(rule)
  expect rule.bands.size == needed and rule.nodes.size <= min(count, distinct.size)
  expect rule.nodes.all(node => distinct.any(x => share_a_band(x, node, cuts)))
  expect distinct.all(x => rule.nodes.any(node => share_a_band(x, node, cuts)))
}
