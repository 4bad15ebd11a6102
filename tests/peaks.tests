// Weight that's easy to miss, since it's in a very small part of the range.

import math { pi }
import quadrature { Options, from_density }
import ./checks { expect_exact, expect_near }
import ./fixtures { Detail, infinity }

test "a mixture of picosecond and millisecond lifetimes keeps both" {
  rule = from_density(x => [1e-12, 1e-3].sum(life => (-x / life).exp() / life), 0.0, infinity, 3)
  expect rule.total_weight.is_near(2.0, 1e-9)
  expect_exact(rule, 3, k => (k + 1.0).gamma() * (1e-12.pow(k) + 1e-3.pow(k)) / 2.0)
}

test "a small step near 0 is counted, even with one node" {
  rule =
    from_density(x => if x < 1e-10 { 2.0 } else if x < 1e-8 { 1.0 } else { 0.0 }, 0.0, infinity, 1)
  expect rule.outcome == :as_requested and rule.total_weight.is_near(1.01e-8, 5e-16)
  expect_near(rule.nodes, [4.950990e-9], 5e-16)
}

test "a density's weight is all found, however close to 0 it is" (scale: u8) {
  (detail, background) = (each(Detail.all), each(0.0, 1.0))
  width = 1e-3 * 0.6.powi(scale)
  rule = from_density(x => background + detail.at(x, width), 0.0, 1.0, 1)

  // Each detail's own weight is 1.
  expect (rule.total_weight / (background + 1.0)).is_near(1.0, 1e-9)
}

test "a peak at a break is counted or refused, down to the width of a few F64s" {
  (peak, width) = (each(-0.25, 1e-3), 0.1.powi(each(3..=14)))
  (sharpness, options) = (1.0 / (width * peak.abs()), Options { breaks: [peak], max_splits: 2000 })
  rule = from_density(
    x => 0.5 + sharpness * (-(sharpness * (x - peak)).powi(2)).exp() / pi.sqrt(),
    -1.0,
    1.0,
    1,
    options,
  ) catch :not_integrable {
    // Fewer than a million F64s can't show a peak's shape to the tolerance.
    expect width < 1e6 * F64.epsilon()
    return
  }

  expect rule.total_weight.is_near(2.0, 2e-9) and rule.nodes[0].is_near(peak / 2.0, 1e-9)
}

// Has a weight of 1.
fn box(x: F64, start: F64, width: F64) -> F64 {
  if start < x < start + width { 1.0 / width } else { 0.0 }
}

test "a far break doesn't hide a peak that's found without it" {
  options = Options { breaks: each([], [1e8]) }
  (start, width) = each((1500.0, 16.0), (1.0002.powi(366), 0.010867))
  rule = from_density(x => (-x).exp() + box(x, start, width), 0.0, infinity, 1, options)
  expect rule.total_weight.is_near(2.0, 1e-9)
}

test "an infinite range shows any peak that's a hundredth of its distance wide" (place: u16) {
  distance = 1.0002.powi(place)
  (start, low, breaks) = each<(F64, F64, List<F64>)>(
    (distance, 0.0, []),
    (distance, 0.0, [1e8]),
    (distance, -infinity, [0.5, 3.0 * distance]),
    (-distance, -1e8, []),
  )

  options = Options { breaks }
  rule = from_density(
    x => box(x, 0.0, 0.25) + box(x, start, 0.0101 * distance),
    low,
    infinity,
    1,
    options,
  )
  expect rule.total_weight.is_near(2.0, 2e-9)
}

test "a finite range shows any peak that's a thousandth of it wide" (place: u16) {
  start = F64(place) / 65700.0
  options = Options { breaks: each([], [0.9]) }
  rule = from_density(x => 1.0 + box(x, start, 1e-3), 0.0, 1.0, 1, options)
  expect rule.total_weight.is_near(2.0, 2e-9)
}

fn peak(x: F64, place: F64) -> F64 {
  (-((x - place) / (0.02 * place)).powi(2) / 2.0).exp() / (0.02 * place)
}

test "two peaks are both found in small units" {
  unit = each(1e-14, 1e-30, 3e-22, 1e-10, 1.0, 1e6)
  rule = from_density(x => peak(x, unit) + peak(x, 10.0 * unit), 0.0, infinity, 4)
  expect (rule.degree, rule.outcome) == (7, :as_requested)
  expect rule.total_weight.is_near(5.0132565, 5e-8)
  expect rule.mean(x => x / unit).is_near(5.5, 1e-8)
  expect rule.mean(x => (x / unit).powi(2)).is_near(50.5202, 1e-7)
  expect_near(rule.nodes.map(x => x / unit), [0.999280, 1.803738, 9.818401, 10.217987], 5e-7)
}

test "a peak that's a hundredth of its distance wide is found in any units" (place: u8, gap: u8) {
  distance = 1e-30 * 1.2599.powi(place)
  side = each(1.0, -1.0)

  // It stands on a plateau that goes on past it, and may be much taller or only a little.
  (plateau, height) = (2.0 * 1.03.powi(gap) * distance, each(1e4, 0.5))
  (low, options) = [
    (0.0, Options {}),
    (0.3 * distance, Options {}),
    (-infinity, Options { breaks: [side] }),
    (0.0, Options { cuts: [side * 0.7 * distance] }),
  ][gap % 4]

  (start, end) = if side > 0.0 { (low, infinity) } else { (-infinity, -low) }
  width = 0.0101 * distance
  rule = from_density(
    x => plateau * box(side * x, 0.0, plateau) + height * width * box(side * x, distance, width),
    start,
    end,
    2,
    options,
  )

  expect rule.outcome == :as_requested
  expect (rule.total_weight / (plateau - max(low, 0.0) + height * width)).is_near(1.0, 1e-9)
}

test "a tall peak isn't lost where a formula has broken down" (place: u8) {
  // This turns to noise below 1e-13, and then to 0.
  noisy = from_density(x => (1.0 - (-x).exp()) / x + peak(x, 1e-30 * 1.17.powi(place)), 0.0, 1.0, 2)
  expect noisy.total_weight.is_near(0.7965995992970531 + (2.0 * pi).sqrt(), 4e-9)

  // This is negative below 7e-18, which is only forgiven if there's no weight there.
  expect from_density(
    x => 0.01 - (x - 0.1).powi(2) + peak(x, 1e-30 * 1.1.powi(place)),
    0.0,
    0.2,
    2,
  ) fails :bad_density(_)
}
