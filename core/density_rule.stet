// Builds a density's rule, from what was integrated in each of its bands.

part density_rule_spec

import ./band { Band }
import ./cuts { avoids, is_uncut }
import ./edges { Edges }
import ./ends { Ends }
import ./moments { Target }
import ./request { Request }
import ./rule { Rule, check_joinable, counts_add_up, join, nodes_are_in_bands }
import ./sample { Sample }
import ./search { answers, is_largest_verified, largest_rule }

// `settled` has what was integrated for each request.
pub fn rule_for_density(
  settled: [(Sample, Target)],
  requests: [Request],
  range: Edges,
  ends: Ends,
  tolerance: F64,
) -> Rule {
  require settled.size == requests.size
  claim if succeeds {
    result.answers(requests.sum(request => request.count), ends)
      and result.outcome is not :whole_sample
  }

  claim if succeeds {
    result.low == range.low and result.high == range.high and identical(result.tolerance, tolerance)
  }

  claim if succeeds { serves_requests(result.bands, settled, requests) }

  total = settled.sum(((sample, _)) => sample.total_weight)
  var bands = List<Band>()
  for k, (sample, target) in settled {
    invariant bands.size == k and every i, band in bands {
      band.outcome is not :whole_sample and serves_request(band, settled[i], requests[i])
    }

    request = Request { ..requests[k], share: sample.total_weight / total }
    bands.push(largest_rule(sample, target, request))
  }

  check_joinable(bands, range, ends)
  built = join(bands, range, ends, tolerance, total, :density)
  proof counts_add_up(built, requests.map(request => Int(request.count)))
  built
}
