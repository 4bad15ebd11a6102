// Weight that's easy to miss, since it's in a very small part of the range.

import math { pi }
import quadrature { Options, from_density }
import ./checks { expect_exact, expect_near }

const infinity = F64.infinity()

test "a mixture of picosecond and millisecond lifetimes keeps both" {
  rule = from_density(x => [1e-12, 1e-3].sum(life => (-x / life).exp() / life), 0.0, infinity, 3)
  expect rule.total_weight.is_near(2.0, 1e-9)
  expect_exact(rule, 3, k => (k + 1.0).gamma() * (1e-12.pow(k) + 1e-3.pow(k)) / 2.0)
}

test "a small step near 0 is counted, even with one node" {
  rule =
    from_density(x => if x < 1e-10 { 2.0 } else if x < 1e-8 { 1.0 } else { 0.0 }, 0.0, infinity, 1)
  expect rule.outcome == :as_requested and rule.total_weight.is_near(1.01e-8, 5e-16)
  expect_near(rule.nodes, [4.950990e-9], 5e-16)
}

// What an even density may hide beside 0.
type Detail = spike | bump | box | cut_off_pole

fn Detail.at(self, x: F64, width: F64) -> F64 {
  match self {
    :spike => (-x / width).exp() / width
    :bump => (-(5.0 * (x / width).ln()).powi(2)).exp() * 5.0 / (x * pi.sqrt())
    :box => if x < width { 1.0 / width } else { 0.0 }
    :cut_off_pole => if x < width { 0.0 } else { 0.01 * x.pow(-0.99) / (1.0 - width.pow(0.01)) }
  }
}

test "a density's weight is all found, however close to 0 it is" (scale: u8) {
  (detail, background) = (each(Detail.all), each(0.0, 1.0))
  width = 1e-3 * 0.6.powi(scale)
  rule = from_density(x => background + detail.at(x, width), 0.0, 1.0, 1)

  // Each detail's own weight is 1.
  expect (rule.total_weight / (background + 1.0)).is_near(1.0, 1e-9)
}

test "a peak at a break is counted or refused, down to the width of a few F64s" {
  (peak, width) = (each(-0.25, 1e-3), 0.1.powi(each(3..=14)))
  (sharpness, options) = (1.0 / (width * peak.abs()), Options { breaks: [peak], max_splits: 2000 })
  rule = from_density(
    x => 0.5 + sharpness * (-(sharpness * (x - peak)).powi(2)).exp() / pi.sqrt(),
    -1.0,
    1.0,
    1,
    options,
  ) catch :not_integrable {
    // Fewer than a million F64s can't show a peak's shape to the tolerance.
    expect width < 1e6 * F64.epsilon()
    return
  }

  expect rule.total_weight.is_near(2.0, 2e-9) and rule.nodes[0].is_near(peak / 2.0, 1e-9)
}

test "a sound formula may break down very close to an edge" {
  // In turn, these become infinite, NaN and negative.
  bose = from_density(x => x.sqrt() / (x.exp() - 1.0), 0.0, infinity, 3)
  expect bose.total_weight.is_near(1.5.gamma() * 2.612375348685488, 1e-9)
  inverse_gamma = from_density(x => x.pow(-11.0) * (-1.0 / x).exp(), 0.0, infinity, 3)
  expect_exact(inverse_gamma, 3, k => (10.0 - k).gamma() / 10.0.gamma())
  parabola = from_density(x => 0.01 - (x - 0.1).powi(2), 0.0, 0.2, 3)
  expect_exact(parabola, 3, k => 6.0 * 0.2.pow(k) / (k + 2.0) / (k + 3.0))
}

test "a sound formula may break down beside an edge in any units" {
  unit = each(1e-3, 1e-12, 1e-30)
  bose = from_density(x => (x / unit).sqrt() / ((x / unit).exp() - 1.0), 0.0, 50.0 * unit, 3)
  expect (bose.total_weight / unit).is_near(1.5.gamma() * 2.612375348685488, 1e-9)
  planck = from_density(x => (x / unit).powi(3) / ((x / unit).exp() - 1.0), 0.0, infinity, 3)
  expect (planck.total_weight / unit).is_near(pi.powi(4) / 15.0, 1e-9)
}

test "a pole's formula may underflow where it still has weight" {
  // This is NaN below 1e-162, which is where 2% of the weight is.
  rule = from_density(x => x.pow(-0.99) * (x * x / (x * x)), 0.0, 1.0, 3)
  expect_exact(rule, 3, k => 0.01 / (k + 0.01))
}

test "a pole's formula may turn to noise where it still has weight" {
  power = each(-1.5, -1.7)
  noisy = from_density(x => (x.exp() - 1.0 - 0.5 * x) * x.pow(power), 0.0, 1.0, 3)
  exact = from_density(x => (x.expm1() - 0.5 * x) * x.pow(power), 0.0, 1.0, 3)
  expect (noisy.total_weight / exact.total_weight).is_near(1.0, 1e-9)
}

test "picosecond lifetimes are refused if they're negative or not finite" {
  (bad, high) = (each(-1.0, infinity, F64.nan()), each(1.0, infinity))
  (start, end) = each((1e-12, 4e-12), (1e-11, 2e-10), (0.0, 1e-19))

  // Half of the lifetimes may be milliseconds.
  slow = each(0.0, 1e-9)
  _ = from_density(x => {
    if start <= x <= end { bad } else { (-x / 1e-12).exp() + slow * (-x / 1e-3).exp() }
  }, 0.0, high, 3) catch :bad_density(x) {
    expect start <= x <= end
    return
  }

  panic("it wasn't refused")
}

test "a pole is refused if it's negative where it has weight" {
  expect from_density(
    x => if 1e-20 < x < 4e-20 { -1.0 } else { x.pow(-0.9) },
    0.0,
    1.0,
    3,
  ) fails :bad_density(_)
}

test "negative weight beside an edge is refused, unless it's only rounding" {
  detail = each(Detail.spike, Detail.bump, Detail.box)
  expect from_density(x => 1.0 - detail.at(x, 1e-12), 0.0, 1.0, 3) fails :bad_density(_)

  // The parabola is -2e-18 for any x below 7e-18, and is too noisy for 1e-9 at the last power.
  (power, tolerance) = each((0.5, 1e-9), (1.0, 1e-9), (1.2, 1e-9), (1.5, 1e-6))
  rule =
    from_density(x => (0.01 - (x - 0.1).powi(2)) / x.pow(power), 0.0, 0.2, 3, Options { tolerance })
  expect (rule.mean(x => x) / (0.2 * (2.0 - power) / (4.0 - power))).is_near(1.0, tolerance)
}

// Has a weight of 1.
fn box(x: F64, start: F64, width: F64) -> F64 {
  if start < x < start + width { 1.0 / width } else { 0.0 }
}

test "a far break doesn't hide a peak that's found without it" {
  options = Options { breaks: each([], [1e8]) }
  (start, width) = each((1500.0, 16.0), (1.0002.powi(366), 0.010867))
  rule = from_density(x => (-x).exp() + box(x, start, width), 0.0, infinity, 1, options)
  expect rule.total_weight.is_near(2.0, 1e-9)
}

test "an infinite range shows any peak that's a hundredth of its distance wide" (place: u16) {
  distance = 1.0002.powi(place)
  (start, low, breaks) = each<(F64, F64, List<F64>)>(
    (distance, 0.0, []),
    (distance, 0.0, [1e8]),
    (distance, -infinity, [0.5, 3.0 * distance]),
    (-distance, -1e8, []),
  )

  options = Options { breaks }
  rule = from_density(
    x => box(x, 0.0, 0.25) + box(x, start, 0.0101 * distance),
    low,
    infinity,
    1,
    options,
  )
  expect rule.total_weight.is_near(2.0, 2e-9)
}

test "a finite range shows any peak that's a thousandth of it wide" (place: u16) {
  start = F64(place) / 65700.0
  options = Options { breaks: each([], [0.9]) }
  rule = from_density(x => 1.0 + box(x, start, 1e-3), 0.0, 1.0, 1, options)
  expect rule.total_weight.is_near(2.0, 2e-9)
}

fn peak(x: F64, place: F64) -> F64 {
  (-((x - place) / (0.02 * place)).powi(2) / 2.0).exp() / (0.02 * place)
}

test "two peaks are both found in small units" {
  unit = each(1e-14, 1e-30, 3e-22, 1e-10, 1.0, 1e6)
  rule = from_density(x => peak(x, unit) + peak(x, 10.0 * unit), 0.0, infinity, 4)
  expect (rule.degree, rule.outcome) == (7, :as_requested)
  expect rule.total_weight.is_near(5.0132565, 5e-8)
  expect rule.mean(x => x / unit).is_near(5.5, 1e-8)
  expect rule.mean(x => (x / unit).powi(2)).is_near(50.5202, 1e-7)
  expect_near(rule.nodes.map(x => x / unit), [0.999280, 1.803738, 9.818401, 10.217987], 5e-7)
}

test "a peak that's a hundredth of its distance wide is found in any units" (place: u8, gap: u8) {
  distance = 1e-30 * 1.2599.powi(place)
  side = each(1.0, -1.0)

  // It stands on a plateau that goes on past it, and may be much taller or only a little.
  (plateau, height) = (2.0 * 1.03.powi(gap) * distance, each(1e4, 0.5))
  (low, options) = [
    (0.0, Options {}),
    (0.3 * distance, Options {}),
    (-infinity, Options { breaks: [side] }),
    (0.0, Options { cuts: [side * 0.7 * distance] }),
  ][gap % 4]

  (start, end) = if side > 0.0 { (low, infinity) } else { (-infinity, -low) }
  width = 0.0101 * distance
  rule = from_density(
    x => plateau * box(side * x, 0.0, plateau) + height * width * box(side * x, distance, width),
    start,
    end,
    2,
    options,
  )

  expect rule.outcome == :as_requested
  expect (rule.total_weight / (plateau - max(low, 0.0) + height * width)).is_near(1.0, 1e-9)
}

test "a tall peak isn't lost where a formula has broken down" (place: u8) {
  // This turns to noise below 1e-13, and then to 0.
  noisy = from_density(x => (1.0 - (-x).exp()) / x + peak(x, 1e-30 * 1.17.powi(place)), 0.0, 1.0, 2)
  expect noisy.total_weight.is_near(0.7965995992970531 + (2.0 * pi).sqrt(), 4e-9)

  // This is negative below 7e-18, which is only forgiven if there's no weight there.
  expect from_density(
    x => 0.01 - (x - 0.1).powi(2) + peak(x, 1e-30 * 1.1.powi(place)),
    0.0,
    0.2,
    2,
  ) fails :bad_density(_)
}
