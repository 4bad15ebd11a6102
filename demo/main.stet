// Estimates a wind turbine's mean power from a few runs of its model, and not from a million.

import quadrature { Options }
import random

// Stands in for a costly simulation. Returns kilowatts.
fn power(wind_speed: F64, air_density: F64) -> F64 {
  2000.0 * air_density / 1.225 * (wind_speed / 12.0).powi(3).tanh()
}

fn main() {
  // A large sample: a million measured wind speeds.
  var rng = random.new(1)
  speeds = List.filled_by(1_000_000, _ => 5.5 * rng.normal().hypot(rng.normal()))
  every_run = speeds.sum(speed => power(speed, 1.225)) / F64(speeds.size)
  Console.print("1000000 runs: {every_run.to_fixed(1)} kW")

  for count in [3, 6, 12, 24] {
    rule = quadrature.from_sample(speeds, count)
    mean = rule.mean(speed => power(speed, 1.225))
    Console.print(
      "{"{rule.nodes.size}".pad_start(7)} runs: {mean.to_fixed(1)} kW (degree {rule.degree}, {rule.outcome.name})"
    )
  }

  // A density, with both of its extremes among the nodes.
  air = quadrature.from_density(x => (x - 1.1) * (1.35 - x), 1.1, 1.35, 4, Options { ends: :both })
  Console.print("\nAir density, kg/m3")
  for k, node in air.nodes {
    Console.print("  {node.to_fixed(4)} with weight {air.weights[k].to_fixed(4)}")
  }

  // Several independent inputs: the air, and how much of the wind gets to each of eight turbines.
  shelter = quadrature.from_density(x => x.powi(8), 0.7, 1.0, 3)
  grid = quadrature.sparse_grid([air] + List.filled(8, shelter), 5)
  farm = grid.mean(inputs => inputs[1..].sum(share => power(10.0 * share, inputs[0])))
  Console.print("\nEight turbines at 10 m/s: {farm.to_fixed(1)} kW from {grid.points.size} runs")
}
