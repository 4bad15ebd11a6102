// A limited rule is the largest that passes. These ask for each size in turn, as a user could.

import quadrature { Ends, Options, Rule, from_density, from_weighted_sample }
import random
import ./checks { expect_moments }
import ./fixtures { Shape, draw, ones }

const most_nodes = 24

// Asks for every count up to `most_nodes`, and returns the rules that were limited. Each has to be
// as good as the last that was granted in full.
fn climb(ends: Ends, build: fn(Int) -> Rule fails quadrature.Problem) -> List<Rule> {
  var granted = build(ends.fewest_nodes()), limited = List<Rule>()
  for count in ends.fewest_nodes() + 1..=most_nodes {
    rule = build(count)
    if rule.outcome is :as_requested {
      granted = rule
    } else {
      expect (rule.nodes.size, rule.degree) == (granted.nodes.size, granted.degree)
      limited.push(rule)
    }
  }

  expect limited.size > 0
  limited
}

// Ways for rounding to break a rule.
type Strain = strict_tolerance | large_offset | far_outlier

test "a sample's limited rule is the largest that can be had by asking for fewer" {
  (shape, ends, strain) = (each(Shape.all), each(Ends.all), each(Strain.all))
  var rng = random.new(1)

  // The jitter keeps dice from being a whole sample.
  drawn = draw(shape, 100, 1).map(x => x + 1e-3 * rng.float())
  spread = (drawn.max() else panic("no values")) - (drawn.min() else panic("no values"))
  (values, tolerance) = match strain {
    :strict_tolerance => (drawn, 1e-15)
    :large_offset => (List.filled_by(100, k => 1e14 + drawn[k] / spread + F64(k) / 50.0), 1e-9)
    :far_outlier => (drawn + [1e200], 1e-9)
  }

  // The outlier is so faint that the higher moments underflow.
  weights = values.map(x => if x == 1e200 { 1e-308 } else { rng.float() })
  options = Options { ends, tolerance }
  limited = climb(ends, count => from_weighted_sample(values, weights, count, options))
  expect limited.all(rule => rule.outcome == :limited_by_rounding)
}

test "a density's limited rule is the largest that its finite moments allow" {
  // The moments of (1 + x)^-power are finite up to degree power - 2.
  (power, ends) = (each(4, 7, 10), each(Ends.neither, Ends.low))
  limited = climb(ends, count => {
    from_density(x => (1.0 + x).powi(-power), 0.0, F64.infinity(), count, Options { ends })
  })

  for rule in limited {
    expect rule.outcome == :limited_by_density and rule.degree <= power - 2 < rule.degree + 2
  }
}

test "a rule meets the caller's own tolerance, and a looser one lets more nodes pass" {
  // These F64s are 1/64 apart, so a node can be off by half of that.
  offsets = List.filled_by(641, k => F64(k) / 64.0).filter(x => x < 3.0 or x > 4.0)
  values = offsets.map(x => 1e14 + x)
  var sizes = List<Int>()
  for tolerance in [1e-9, 4e-3, 0.1] {
    rule = from_weighted_sample(values, ones(values.size), 8, Options { tolerance })
    expect_moments(rule, values, ones(values.size), values[(values.size - 1) / 2], tolerance)
    sizes.push(rule.nodes.size)
  }

  expect 1 == sizes[0] and sizes[0] < sizes[1] < sizes[2] and sizes[2] == 8
}

test "a strict tolerance doesn't cost a smooth density its nodes" {
  (count, options) = (each(12, 18, 25), Options { tolerance: 1e-12 })
  rule = from_density(x => (-x).exp(), 0.0, F64.infinity(), count, options)
  expect (rule.nodes.size, rule.outcome) == (count, :as_requested)
  for k in 0..=rule.degree {
    expect (rule.mean(x => x.powi(k)) / F64(k + 1).gamma()).is_near(1.0, 1e-12)
  }
}

test "asking a density with a noisy tail for too many nodes still gives a rule" {
  // Far out, 1 - tanh(x) is mostly rounding, so its high moments never settle.
  (count, options) = (each(2, 10), Options { max_splits: 2000 })
  rule = from_density(
    x => if x < 0.7 { 0.0 } else { 1.0 - x.tanh() },
    0.0,
    F64.infinity(),
    count,
    options,
  )
  expect rule.nodes.size >= 2
}

// Each of these subtracts from 1, so that its tail is mostly rounding.
type Survival = logistic | gumbel | frechet

fn Survival.at(self, x: F64) -> F64 {
  match self {
    :logistic => 1.0 - x.tanh()
    :gumbel => 1.0 - (-((-x).exp())).exp()
    :frechet => 1.0 - (-(x.powi(-9))).exp()
  }
}

test "moments that never settle don't cost a density the rules that it could have had" {
  (survival, start) = (each(Survival.all), each(0.0, 0.1, 0.7, 1.3))
  (ends, max_splits) = (each(Ends.neither, Ends.low), each(150, 500))
  limited = climb(ends, count => {
    options = Options { ends, max_splits }
    from_density(
      x => if x < start { 0.0 } else { survival.at(x) },
      0.0,
      F64.infinity(),
      count,
      options,
    )
  })

  expect limited.all(rule => rule.outcome == :limited_by_density)
}
