// Data that's far from 0, where rounding a node to an F64 moves it by a small share of the range.

import quadrature { Ends, Options, Rule, from_density, from_sample, from_weighted_sample }
import random
import ./checks { expect_near }

test "seconds that are crowded at the start get all of their nodes" {
  rule = from_sample(List.filled_by(1000, k => 1.7e9 + F64(1000 / (k + 1))), 10)
  expect (rule.degree, rule.outcome) == (19, :as_requested)
  expect rule.weights[0].is_near(0.819415, 5e-7)
  expect_near(
    rule.nodes.map(x => x - 1.7e9),
    [1.515, 10.622, 37.291, 80.502, 134.681, 191.674, 249.433, 332.996, 500.0, 1000.0],
    5e-4,
  )
}

test "two bursts of milliseconds get all of their nodes" {
  values = List.filled_by(200, k => 1.7e12 + F64(k / 100 * 60_000 + k % 100))
  (eight, three) = (from_sample(values, 8), from_sample(values, 3))
  expect (eight.degree, eight.outcome) == (15, :as_requested)
  expect_near(
    eight.nodes.map(x => x - 1.7e12),
    [6.44, 32.48, 66.47, 92.54, 60006.46, 60032.53, 60066.52, 60092.56],
    5e-3,
  )

  expect (three.degree, three.outcome) == (5, :as_requested)
  expect_near(three.nodes.map(x => x - 1.7e12), [49.43, 30049.5, 60049.57], 5e-3)
}

// Where in its range the weight is crowded.
type Crowd = at_one_end | at_both_ends | in_the_middle | nowhere

// Returns a place from 0 to 1, which is within about `width` of the crowd.
fn Crowd.place(self, uniform: F64, width: F64) -> F64 {
  match self {
    :at_one_end => width / (width + (1.0 - width) * uniform)
    :at_both_ends => if uniform < 0.5 { width * uniform } else { 1.0 - width * (1.0 - uniform) }
    :in_the_middle => 0.5 + width * (uniform - 0.5)
    :nowhere => uniform
  }
}

fn expect_only_moved(moved: Rule, plain: Rule, offset: F64, margin: F64) {
  expect plain.outcome == :as_requested
  expect (moved.degree, moved.outcome) == (plain.degree, :as_requested)
  expect_near(moved.nodes.map(x => x - offset), plain.nodes, margin)
}

test "an offset only moves a sample's rule, if its F64s are a millionth of the range apart" (
  seed: u8,
) {
  var rng = random.new(seed)
  (crowd, offset) = (each(Crowd.all), each(1.7e9, -1.7e12))
  step = offset.abs().nextafter(F64.infinity()) - offset.abs()
  (steps, width) = (1e6 * 1e4.pow(rng.float()), 1e-3.pow(rng.float()))
  places = [0.0, 1.0] + List.filled_by(100, _ => crowd.place(rng.float(), width))
  values = places.map(place => (place * steps).ceil() * step)

  // The two that set the range may be stragglers.
  weights = List.filled(2, 1e-4.pow(rng.float())) + List.filled(100, 1.0)
  (count, options) = (2 + rng.below(9), Options { ends: Ends.all[seed % 4] })
  moved = from_weighted_sample(values.map(x => offset + x), weights, count, options)
  expect_only_moved(moved, from_weighted_sample(values, weights, count, options), offset, step)
}

test "an offset only moves the rule of a density that's crowded at its start" {
  (life, count) = (each(1.0, 10.0), each(4, 10))
  [plain, moved] = [0.0, 1.7e9].map(start => {
    from_density(x => 1e-5 + (-(x - start) / life).exp(), start, start + 1000.0, count)
  }) else panic("not two rules")

  expect_only_moved(moved, plain, 1.7e9, 1e-3)
}

test "a density of timestamps may have a jump" {
  // An hour in milliseconds, which is twice as busy after its first 20 minutes.
  start = 1.7e12
  rule = from_density(x => if x < start + 1.2e6 { 1.0 } else { 2.0 }, start, start + 3.6e6, 5)
  expect rule.outcome == :as_requested and rule.mean(x => x - start).is_near(2.04e6, 1e-2)
}

type Profile = flat | step | tent | arch

fn Profile.at(self, x: F64) -> F64 {
  match self {
    :flat => 1.0
    :step => if x < 0.375 { 1.0 } else { 2.0 }
    :tent => 1.0 - (x - 0.3).abs()
    :arch => (x * (1.0 - x)).sqrt()
  }
}

test "moving a density far from 0 only moves its rule, and takes no more splits" (scale: u8) {
  (profile, offset) = (each(Profile.all), each(-1.0, 1.0) * 1.08.powi(scale))
  options = Options { max_splits: 100 }
  plain = from_density(x => profile.at(x), 0.0, 1.0, 5, options)
  moved = from_density(x => profile.at(x - offset), offset, offset + 1.0, 5, options)
  expect plain.outcome == :as_requested and moved.outcome == :as_requested
  margin = 1e-9 + 4.0 * F64.epsilon() * offset.abs()
  expect_near(moved.nodes.map(x => x - offset) + moved.weights, plain.nodes + plain.weights, margin)
}
