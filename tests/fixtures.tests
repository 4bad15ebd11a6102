// The samples and densities that several files of tests use.

import math { pi }
import random

pub const infinity = F64.infinity()

pub fn ones(size: Size) -> List<F64> { List.filled(size, 1.0) }

pub const one_to_ten = List.filled_by(10, k => F64(k + 1))
pub const one_to_twenty = List.filled_by(20, k => F64(k + 1))

// Seven F64s in a row. Their rule of two nodes is on two of them, but no larger one is.
pub const coarse = List.filled_by(7, k => 1e16 + F64(2 * k - 6))

pub type Shape = normal | skewed | heavy_tailed | dice | two_clusters | with_outlier

pub fn draw(shape: Shape, size: Size, seed: Int) -> List<F64> {
  var rng = random.new(seed)
  List.filled_by(size, k => match shape {
    :normal => rng.normal()
    :skewed => (2.0 * rng.normal()).exp()
    :heavy_tailed => rng.normal() / rng.normal()
    :dice => F64(rng.between(1, 20))
    :two_clusters => F64(k % 2) + 1e-3 * rng.normal()
    :with_outlier => if k == 0 { 1e6 } else { rng.float() }
  })
}

pub fn bell(x: F64) -> F64 { (-x * x / 2.0).exp() }

// What an even density may hide beside 0.
pub type Detail = spike | bump | box | cut_off_pole

pub fn Detail.at(self, x: F64, width: F64) -> F64 {
  match self {
    :spike => (-x / width).exp() / width
    :bump => (-(5.0 * (x / width).ln()).powi(2)).exp() * 5.0 / (x * pi.sqrt())
    :box => if x < width { 1.0 / width } else { 0.0 }
    :cut_off_pole => if x < width { 0.0 } else { 0.01 * x.pow(-0.99) / (1.0 - width.pow(0.01)) }
  }
}
