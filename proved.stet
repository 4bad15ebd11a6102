// A function that takes a closure is only proved for the closures that the package gives it. So
// this gives `from_density` one about which nothing is known, to stand for any of a user's.

import ./core/band { Request, is_largest_verified }
import ./core/density { first_spans, settle }
import ./quadrature { Options, Rule, is_density_request, is_request }

pub type DensityFailure {}

// It may return any F64, return another for the same x, or fail.
pub port AnyDensity {
  at(x: F64) -> F64 fails DensityFailure
}

pub fn from_any_density(low: F64, high: F64, count: Int, options: Options) -> Rule {
  spec makes_sense = is_request(count, options) and is_density_request(low, high, count, options)

  // A request gets as far as its density if it makes sense, and only then.
  claim if makes_sense { first_spans called } else { AnyDensity.at never called }

  // The very nodes and weights that are returned pass verification, against the moments that were
  // integrated, and no larger rule would have. The other half of the tolerance is the
  // integration's.
  claim if succeeds {
    request = Request.uncut(count, options.ends, low, high, options.tolerance)
    last settle returned (sample, target)
      and target.tolerance == options.tolerance / 2.0
      and is_largest_verified(result.bands[0], sample, target, request)
  }

  quadrature.from_density(x => AnyDensity.at(x), low, high, count, options)
}
