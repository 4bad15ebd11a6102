// Checks a grid of 40 inputs at degree 7.

import quadrature

fn main() {
  even = quadrature.from_density(_ => 1.0, 0.0, 1.0, 300)

  // A sum of 40 even inputs around 0 has the fourth moment 40 / 80 + 3 * 40 * 39 / 144.
  grid = quadrature.sparse_grid(List.filled(40, even), 7)
  if not grid.mean(point => (point.sum() - 20.0).powi(4)).is_near(33.0, 1e-7) {
    panic("the grid is off")
  }
}
