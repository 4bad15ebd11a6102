test "values are sorted, repeats are merged, and those with no weight are left out" {
  sample = Sample.new([3.0, -0.0, 9.0, 3.0, 0.0], [4.0, 1.0, 0.0, 2.0, 1.0])
  expect sample.points == [Point { at: 0.0, weight: 0.25 }, Point { at: 3.0, weight: 0.75 }]
  expect sample.total_weight == 8.0
  expect (sample.low(), median(sample.points), sample.high()) == (0.0, 3.0, 3.0)
}

test "weights may be as large or as small as an F64" {
  weight = each(F64.max_value(), 5e-324)
  sample = Sample.new([1.0, 2.0], [weight, weight])
  expect sample.points.map(point => point.weight) == [0.5, 0.5]
}

test "rounding doesn't build up over many repeats" {
  weights = [1.0] + List.filled(100_000, 0.1)
  sample = Sample.new([0.0] + List.filled(100_000, 1.0), weights)
  expect sample.total_weight.is_near(10_001.0, 1e-11)
  expect sample.points[1].weight.is_near(10_000.0 / 10_001.0, 1e-15)
}

test "a sample that makes no sense is refused" {
  expect Sample.new([], []) fails :no_weight
  expect Sample.new([1.0], [0.0]) fails :no_weight
  expect Sample.new([1.0], [1.0, 1.0]) fails :sizes_differ
  expect Sample.new([1.0, each(F64.nan(), F64.infinity())], [1.0, 0.0]) fails :bad_value(1)
  expect Sample.new([1.0, 2.0], [each(F64.nan(), F64.infinity(), -1.0), 1.0]) fails :bad_weight(0)
}

test "a rule interlaces if no node is ahead of its share of the sample, or behind it" {
  sample = Sample.new([1.0, 2.0, 3.0, 4.0], [1.0, 1.0, 1.0, 1.0])
  (first, second, is_interlaced) =
    each((1.5, 3.5, true), (3.0, 4.0, true), (1.0, 2.0, true), (3.5, 4.0, false), (1.0, 1.5, false))
  nodes = [Point { at: first, weight: 0.5 }, Point { at: second, weight: 0.5 }]
  expect sample.is_interlaced_by(nodes) == is_interlaced
}

test "interlacing forgives rounding, but not a misplaced weight" {
  sample = Sample.new([1.0, 2.0, 3.0, 4.0], [1.0, 1.0, 1.0, 1.0])
  error = each(1e-9, 1e-5)
  nodes = [Point { at: 2.5, weight: 0.5 - error }, Point { at: 3.5, weight: 0.5 + error }]
  expect sample.is_interlaced_by(nodes) == (error == 1e-9)
}

test "the median has half of the weight on each side" {
  expect median(List.filled_by(101, k => Point { at: F64(k), weight: 1.0 })) == 50.0
}
