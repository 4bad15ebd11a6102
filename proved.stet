// A function that takes a closure is only proved for the closures that the package gives it. So
// this gives `from_density` one about which nothing is known, to stand for any of a user's.

import ./core/cuts { Cuts }
import ./core/density { first_spans }
import ./core/density_bands { Integrator }
import ./core/density_rule { serves_requests }
import ./quadrature { Options, Rule, is_density_request, is_request }

pub type DensityFailure {}

// It may return any F64, return another for the same x, or fail.
pub port AnyDensity {
  at(x: F64) -> F64 fails DensityFailure
}

pub fn from_any_density(low: F64, high: F64, count: Int, options: Options) -> Rule {
  spec makes_sense = is_request(count, options) and is_density_request(low, high, count, options)

  // With cuts, it takes the density to say how many nodes are needed.
  spec only_lacks_nodes = options.cuts.size > 0
    and is_request(2, options)
    and is_density_request(low, high, count, options)

  // A request gets as far as its density if it makes sense, and only then.
  claim if makes_sense or only_lacks_nodes {
    Integrator.new called
  } else {
    AnyDensity.at never called
  }

  claim if makes_sense and options.cuts.size == 0 { first_spans called }

  // In each band, the very nodes and weights that are returned pass verification, against the
  // moments that were integrated, and no larger rule would have. The other half of the tolerance is
  // the integration's.
  claim if succeeds {
    last Cuts.requests_for(count: count) returned requests
      and last Integrator.settle_each returned settled
      and (every (_, target) in settled { target.tolerance == options.tolerance / 2.0 })
      and serves_requests(result.bands, settled, requests)
  }

  quadrature.from_density(x => AnyDensity.at(x), low, high, count, options)
}
