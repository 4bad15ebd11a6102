import math { pi }
import quadrature { Ends, Options, Rule, from_density }
import random
import ./checks { expect_exact, expect_near }

test "an even weight gives the Gauss-Legendre rule" {
  rule = from_density(_ => 1.0, -1.0, 1.0, 3)
  expect_near(rule.nodes, [-(0.6.sqrt()), 0.0, 0.6.sqrt()], 1e-13)
  expect_near(rule.weights, [5.0 / 18.0, 8.0 / 18.0, 5.0 / 18.0], 1e-13)
  expect (rule.degree, rule.outcome, rule.low, rule.high) == (5, :as_requested, -1.0, 1.0)
  expect rule.integral(x => x * x).is_near(2.0 / 3.0, 1e-13)
}

test "fixed ends give the Gauss-Radau and Gauss-Lobatto rules" {
  radau = from_density(_ => 1.0, -1.0, 1.0, 2, Options { ends: :low })
  expect radau.nodes[0] == -1.0 and radau.degree == 2
  expect_near(radau.nodes + radau.weights, [-1.0, 1.0 / 3.0, 0.25, 0.75], 1e-13)

  lobatto = from_density(_ => 1.0, -1.0, 1.0, 4, Options { ends: :both })
  expect lobatto.nodes[0] == -1.0 and lobatto.nodes[3] == 1.0 and lobatto.degree == 5
  expect_near(lobatto.nodes, [-1.0, -(0.2.sqrt()), 0.2.sqrt(), 1.0], 1e-13)
  expect_near(lobatto.weights, [1.0 / 12.0, 5.0 / 12.0, 5.0 / 12.0, 1.0 / 12.0], 1e-13)
}

test "Chebyshev's weight, which is infinite at both ends, gives his nodes" {
  count = each(1, 6, 40)
  rule = from_density(x => 1.0 / (1.0 - x * x).sqrt(), -1.0, 1.0, count)
  expect_near(
    rule.nodes,
    List.filled_by(count, k => -((F64(k) + 0.5) * pi / F64(count)).cos()),
    1e-10,
  )
  expect_near(rule.weights, List.filled(count, 1.0 / F64(count)), 1e-10)
  expect rule.total_weight.is_near(pi, 1e-10)
}

test "Chebyshev's weight on a wider range gives his nodes, if its formula is factored" {
  rule = from_density(x => 1.0 / ((25.0 - x) * (25.0 + x)).sqrt(), -25.0, 25.0, 5)
  expect rule.outcome == :as_requested and rule.total_weight.is_near(3.1415927, 5e-8)
  expect_near(rule.nodes, [-23.776413, -14.694631, 0.0, 14.694631, 23.776413], 5e-7)
  expect_near(rule.weights, List.filled(5, 0.2), 5e-8)
}

test "beta densities get their moments, however steep their ends are" {
  (a, b) = each((2.0, 5.0), (0.1, 0.1), (1.5, 0.02), (300.0, 200.0))
  options = Options { ends: each(Ends.all) }
  rule = from_density(x => x.pow(a - 1.0) * (1.0 - x).pow(b - 1.0), 0.0, 1.0, 5, options)
  expect_exact(rule, 5, k => {
    ((a + k).ln_gamma() - a.ln_gamma() + (a + b).ln_gamma() - (a + b + k).ln_gamma()).exp()
  })
}

test "an end needn't follow a power" {
  expect_exact(from_density(x => -x.ln(), 0.0, 1.0, 8), 8, k => 1.0 / (k + 1.0).powi(2))
}

test "a jump is found wherever it is" (place: u16) {
  jump = (F64(place) + 1.0) / 65538.0
  rule = from_density(x => if x < jump { 3.0 } else { 1.0 }, 0.0, 1.0, 3)
  expect_exact(rule, 3, k => (2.0 * jump.pow(k + 1.0) + 1.0) / (k + 1.0) / (2.0 * jump + 1.0))
}

test "a break lets the density be infinite inside its range" {
  options = Options { breaks: [7.0, 0.3, 0.3] }
  rule = from_density(x => 1.0 / (x - 0.3).abs().sqrt(), -0.7, 1.3, 2, options)
  expect_near(rule.nodes, [0.3 - 0.2.sqrt(), 0.3 + 0.2.sqrt()], 1e-10)
}

test "the density's units don't matter" {
  (start, width, height, tolerance) = each(
    (0.0, 1e-200, 1.0, 1e-12),
    (0.0, 1e300, 1e-300, 1e-12),
    (1.0, 1.0, 1e-250, 1e-12),
    (1e9, 1.0, 1.0, 1e-6),
  )

  rule = from_density(x => height * (-(x - start) / width).exp(), start, start + width, 4)
  expect rule.outcome == :as_requested
  plain = from_density(x => (-x).exp(), 0.0, 1.0, 4)
  expect_near(rule.nodes.map(x => (x - start) / width), plain.nodes, tolerance)
}

test "weight is found in a tiny part of a wide range" {
  expect_exact(from_density(x => (-x).exp(), 0.0, 1e30, 3), 3, k => (k + 1.0).gamma())
}

test "a noisy density is refused, unless the tolerance allows for its noise" {
  options = Options { max_splits: 500 }
  expect from_density(x => F64(F32(1.0 + x)), 0.0, 1.0, 3, options) fails :not_integrable
  rule = from_density(x => F64(F32(1.0 + x)), 0.0, 1.0, 3, Options { ..options, tolerance: 1e-5 })
  expect rule.outcome == :as_requested and rule.mean(x => x).is_near(5.0 / 9.0, 1e-5)
}

test "a density that makes no sense is refused" {
  expect from_density(_ => 1.0, 1.0, each(1.0, 0.0, F64.nan()), 2) fails :bad_range
  expect from_density(_ => 1.0, 0.0, 1.0, 2, Options { breaks: [F64.nan()] }) fails :bad_break(0)
  expect from_density(_ => 1.0, 0.0, 1.0, 2, Options { tolerance: 1.0 }) fails :bad_tolerance
  expect from_density(_ => 1.0, 0.0, 1.0, 0) fails :too_few_nodes
  expect from_density(_ => 1.0, 0.0, 1.0, Int.max_value()) fails :too_many_nodes
  expect from_density(_ => 0.0, 0.0, 1.0, 2) fails :no_weight
  expect from_density(x => x, -1.0, 1.0, 2) fails :bad_density(_)
  expect from_density(x => 1.0 / (1.0 - x), 0.0, 1.0, 2) fails :not_integrable
  expect from_density(_ => 1e300, 0.0, 1e300, 2) fails :not_integrable
}

type Unavailable {}

fn unavailable(_x: F64) -> F64 { fail Unavailable {} }

test "a density's failure reaches the caller" {
  expect from_density(unavailable, 0.0, 1.0, 2) fails Unavailable {}
}

test "a density is only evaluated inside its range, and never at 0 or at a break" {
  (low, high) = each((-1.0, 2.0), (0.5, 2.0), (-F64.infinity(), 2.0), (-1.0, F64.infinity()))
  options = Options { breaks: [1.5, 1.0] }
  var places = List<F64>()
  rule = from_density(x => {
    places.push(x)
    (-x * x).exp() * [low, 0.0, 1.0, 1.5, high].sum(edge => (x - edge).abs().pow(-0.3))
  }, low, high, 3, options)

  expect rule.outcome == :as_requested
  expect places.all(x => low < x < high and x != 0.0 and not options.breaks.has(x))
}

test "breaks outside the range are ignored" {
  options = Options { breaks: [each(-F64.infinity(), -3.0, 1.0, 2.0, 9.0, F64.infinity())] }
  expect from_density(_ => 1.0, 1.0, 2.0, 3, options) == from_density(_ => 1.0, 1.0, 2.0, 3)
}

test "a peak that's a thousandth of the range wide needs no break" (place: u8) {
  peak = (F64(place) + 2.0) / 259.0
  rule = from_density(x => 1.0 + (-((x - peak) / 2.5e-4).powi(2)).exp(), 0.0, 1.0, 2)
  expect rule.total_weight.is_near(1.0 + 2.5e-4 * pi.sqrt(), 1e-9)
}

test "the degree is true at any tolerance, however early the splits run out" {
  (tolerance, stairs) = (each(1e-3, 1e-6, 1e-9, 1e-12), each(3, 23))
  var rules = List<Rule>()
  for power in 4..30 {
    options = Options { tolerance, max_splits: 1.4.powi(power).to_int() else panic("too large") }
    rule = from_density(
      x => (x * F64(stairs)).floor(),
      0.0,
      1.0,
      3,
      options,
    ) catch :not_integrable {
      continue
    }

    rules.push(rule)
  }

  expect rules.last()?.outcome == :as_requested
  for rule in rules {
    for k in 0..=rule.degree {
      // Each stair adds 1 from where it starts.
      wanted =
        List.filled_by(stairs, i => 1.0 - (F64(i + 1) / F64(stairs)).powi(k + 1)).sum() / F64(k + 1)
      expect (rule.integral(x => x.powi(k)) / wanted).is_near(1.0, tolerance)
    }
  }
}

test "a jump that the splits don't pin down isn't passed as verified" {
  options = Options { max_splits: 16 }
  expect from_density(
    x => if x < 157.0 / 307.0 { 3.0 } else { 1.0 },
    0.0,
    1.0,
    1,
    options,
  ) fails :not_integrable
}

test "a rule meets its tolerance wherever a jump is, and whenever the splits run out" (place: u8) {
  jump = (F64(place) + 1.0) / 307.0
  for max_splits in 10..=30 {
    rule = from_density(x => if x < jump { 3.0 } else { 1.0 }, 0.0, 1.0, 1, Options {
      max_splits,
    }) catch :not_integrable {
      expect max_splits < 30
      continue
    }

    for k in 0..=rule.degree {
      wanted = (2.0 * jump.powi(k + 1) + 1.0) / F64(k + 1)
      expect (rule.integral(x => x.powi(k)) / wanted).is_near(1.0, 1e-9)
    }
  }
}

test "a staircase has its weight, even where a band's only node is a fixed end" {
  cut = from_density(x => x.floor() + 1.0, 0.0, 200.0, 2, Options { ends: :low, cuts: [100.0] })
  expect cut.outcome == :as_requested and (cut.total_weight / 20100.0).is_near(1.0, 1e-9)
  expect_near(cut.nodes, [0.0, 155.53654], 5e-6)
  expect_near(cut.weights, [5050.0 / 20100.0, 15050.0 / 20100.0], 2e-10)

  uncut = from_density(x => x.floor() + 1.0, 0.0, 100.0, 1, Options { ends: :high })
  expect uncut.outcome == :as_requested and (uncut.total_weight / 5050.0).is_near(1.0, 1e-9)
}

test "jumps are found however they're spaced, whatever the rule's degree" (seed: u8) {
  var rng = random.new(seed)
  (count, ends) = each((1, Ends.low), (1, Ends.neither), (3, Ends.neither))

  // Equal stairs are the hardest, since their errors can cancel.
  (start, spacing) = (0.5 * rng.float(), 0.05 * 1e-5.pow(rng.float()))
  jumps = List.filled_by(2 + rng.below(5), k => start + spacing * F64(k))
  rule =
    from_density(x => F64(1 + jumps.count(jump => x > jump)), 0.0, 1.0, count, Options { ends })
  expect rule.outcome == :as_requested
  for k in 0..=rule.degree {
    wanted = (1.0 + jumps.sum(jump => 1.0 - jump.powi(k + 1))) / F64(k + 1)
    expect (rule.integral(x => x.powi(k)) / wanted).is_near(1.0, 1e-9)
  }
}
