// What a density's rule promises.

part of density_rule

// True if each band is the largest rule that's verified against what was integrated for it.
pub spec fn serves_requests(
  bands: [Band],
  settled: [(Sample, Target)],
  requests: [Request],
) -> Bool {
  bands.size == requests.size
    and settled.size == requests.size
    and every k, band in bands { serves_request(band, settled[k], requests[k]) }
}

spec fn serves_request(band: Band, settled: (Sample, Target), wanted: Request) -> Bool {
  request = Request { ..wanted, share: band.share }
  answers(band, request) and is_largest_verified(band, settled.0, settled.1, request)
}

// True if no cut is inside a band, and no node is on one unless it's a fixed end.
pub spec fn stays_off(rule: Rule, cuts: [F64]) -> Bool {
  (every band in rule.bands { is_uncut(band.low, band.high, cuts) }) and every node in rule.nodes {
    (every cut in cuts { node != cut })
      or (rule.ends.fixes_low and node == rule.low)
      or (rule.ends.fixes_high and node == rule.high)
  }
}

pub proof fn nodes_stay_off(
  rule: Rule,
  settled: [(Sample, Target)],
  requests: [Request],
  cuts: [F64],
) {
  require serves_requests(rule.bands, settled, requests)
  require every request in requests {
    avoids(request, cuts) and is_uncut(request.edges.low, request.edges.high, cuts)
  }

  claim stays_off(rule, cuts)

  nodes_are_in_bands(rule)
}
