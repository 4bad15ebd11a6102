// Checks a density's rule of 300 nodes at its highest degree.

import quadrature

fn main() {
  even = quadrature.from_density(_ => 1.0, 0.0, 1.0, 300)
  if not even.mean(x => x.powi(599)).is_near(1.0 / 600.0, 1e-12) { panic("300 nodes are off") }
}
