// Weight that's easy to miss, since it's in a very small part of the range.

import math { pi }
import quadrature { Options, from_density }
import ./checks { expect_exact }

const infinity = F64.infinity()

test "a mixture of picosecond and millisecond lifetimes keeps both" {
  rule = from_density(x => [1e-12, 1e-3].sum(life => (-x / life).exp() / life), 0.0, infinity, 3)
  expect rule.total_weight.is_near(2.0, 1e-9)
  expect_exact(rule, 3, k => (k + 1.0).gamma() * (1e-12.pow(k) + 1e-3.pow(k)) / 2.0)
}

// What an even density may hide beside 0.
type Detail = spike | bump | box | cut_off_pole

fn Detail.at(self, x: F64, width: F64) -> F64 {
  match self {
    :spike => (-x / width).exp() / width
    :bump => (-(5.0 * (x / width).ln()).powi(2)).exp() * 5.0 / (x * pi.sqrt())
    :box => if x < width { 1.0 / width } else { 0.0 }
    :cut_off_pole => if x < width { 0.0 } else { 0.01 * x.pow(-0.99) / (1.0 - width.pow(0.01)) }
  }
}

test "a density's weight is all found, however close to 0 it is" (scale: u8) {
  (detail, background) = (each(Detail.all), each(0.0, 1.0))
  width = 1e-3 * 0.6.powi(scale)
  rule = from_density(x => background + detail.at(x, width), 0.0, 1.0, 1)

  // Each detail's own weight is 1.
  expect (rule.total_weight / (background + 1.0)).is_near(1.0, 1e-9)
}

test "a peak at a break is counted or refused, down to the width of a few F64s" {
  (peak, width) = (each(-0.25, 1e-3), 0.1.powi(each(3..=14)))
  (sharpness, options) = (1.0 / (width * peak.abs()), Options { breaks: [peak], max_splits: 2000 })
  rule = from_density(
    x => 0.5 + sharpness * (-(sharpness * (x - peak)).powi(2)).exp() / pi.sqrt(),
    -1.0,
    1.0,
    1,
    options,
  ) catch :not_integrable {
    // Fewer than a million F64s can't show a peak's shape to the tolerance.
    expect width < 1e6 * F64.epsilon()
    return
  }

  expect rule.total_weight.is_near(2.0, 2e-9) and rule.nodes[0].is_near(peak / 2.0, 1e-9)
}

test "a sound formula may break down very close to an edge" {
  // In turn, these become infinite, NaN and negative.
  bose = from_density(x => x.sqrt() / (x.exp() - 1.0), 0.0, infinity, 3)
  expect bose.total_weight.is_near(1.5.gamma() * 2.612375348685488, 1e-9)
  inverse_gamma = from_density(x => x.pow(-11.0) * (-1.0 / x).exp(), 0.0, infinity, 3)
  expect_exact(inverse_gamma, 3, k => (10.0 - k).gamma() / 10.0.gamma())
  parabola = from_density(x => 0.01 - (x - 0.1).powi(2), 0.0, 0.2, 3)
  expect_exact(parabola, 3, k => 6.0 * 0.2.pow(k) / (k + 2.0) / (k + 3.0))
}

// Has a weight of 1.
fn box(x: F64, start: F64, width: F64) -> F64 {
  if start < x < start + width { 1.0 / width } else { 0.0 }
}

test "a far break doesn't hide a peak that's found without it" {
  options = Options { breaks: each([], [1e8]) }
  (start, width) = each((1500.0, 16.0), (1.0002.powi(366), 0.010867))
  rule = from_density(x => (-x).exp() + box(x, start, width), 0.0, infinity, 1, options)
  expect rule.total_weight.is_near(2.0, 1e-9)
}

test "an infinite range shows any peak that's a hundredth of its distance wide" (place: u16) {
  distance = 1.0002.powi(place)
  (start, low, breaks) = each<(F64, F64, List<F64>)>(
    (distance, 0.0, []),
    (distance, 0.0, [1e8]),
    (distance, -infinity, [0.5, 3.0 * distance]),
    (-distance, -1e8, []),
  )

  options = Options { breaks }
  rule = from_density(
    x => box(x, 0.0, 0.25) + box(x, start, 0.0101 * distance),
    low,
    infinity,
    1,
    options,
  )
  expect rule.total_weight.is_near(2.0, 2e-9)
}

test "a finite range shows any peak that's a thousandth of it wide" (place: u16) {
  start = F64(place) / 65700.0
  options = Options { breaks: each([], [0.9]) }
  rule = from_density(x => 1.0 + box(x, start, 1e-3), 0.0, 1.0, 1, options)
  expect rule.total_weight.is_near(2.0, 2e-9)
}
