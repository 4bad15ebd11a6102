// A function that takes a closure is only proved for the closures that the package gives it. So
// this gives `from_density` one about which nothing is known, to stand for any of a user's.

import ./quadrature { Options, Rule }

pub type DensityFailure {}

// It may return any F64, return another for the same x, or fail.
pub port AnyDensity {
  at(x: F64) -> F64 fails DensityFailure
}

pub fn from_any_density(low: F64, high: F64, count: Int, options: Options) -> Rule {
  quadrature.from_density(x => AnyDensity.at(x), low, high, count, options)
}
