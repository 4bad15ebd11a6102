// Integrates each of a density's bands as a range of its own, so that its error is judged against
// its own weight.

import ./density { edges_within, first_spans, rough_weight, settle }
import ./edges { Edges }
import ./moments { Target }
import ./problem { Problem }
import ./ray { Ray }
import ./request { Request }
import ./sample { Sample }
import ./scan { farthest_reached }
import ./spans { Span }

// Each band has all of `max_splits`, so that a hard one costs the others nothing.
//
// On the way to infinity, a formula may overflow to 0 or NaN, and only an unbroken search can tell
// what that means. So the cuts outside `reached`, which the density doesn't get to, don't interrupt
// it.
pub type Integrator { range: Edges, reached: Edges, breaks: [F64], max_splits: Int }

pub fn Integrator.new<E>(
  range: Edges,
  cuts: [F64],
  breaks: [F64],
  max_splits: Int,
  density: fn(F64) -> F64 fails E,
) -> Integrator {
  claim if cuts.size == 0 and range.low < range.high {
    succeeds and not result.is_beyond_reach(range)
  }

  edges = edges_within(range.low, range.high, breaks)
  var reached = range
  if not range.low.is_finite() {
    reached.low = farthest_reached(Ray { edge: edges[1], direction: -1.0 }, cuts, density)
  }

  if not range.high.is_finite() {
    reached.high =
      farthest_reached(Ray { edge: edges[edges.size - 2], direction: 1.0 }, cuts, density)
  }

  Integrator { range, reached, breaks, max_splits }
}

fn Integrator.is_beyond_reach(self, band: Edges) -> Bool {
  band.high < @reached.low or band.low > @reached.high
}

fn Integrator.spans_in<E>(self, band: Edges, density: fn(F64) -> F64 fails E) -> List<Span> {
  if @is_beyond_reach(band) { return [] }

  low = if band.low < @reached.low { @range.low } else { band.low }
  high = if band.high > @reached.high { @range.high } else { band.high }
  first_spans(density, low, high, @breaks)
}

// Returns the bands that have weight. They have to be known before any is settled, since they
// decide how many moments each needs. A lone band has all of the weight, if there's any.
pub fn Integrator.with_weight<E>(
  self,
  bands: [Edges],
  density: fn(F64) -> F64 fails E,
) -> List<Edges> {
  claim if succeeds {
    result.size <= bands.size and every kept in result {
      any band in bands { identical(band, kept) }
    }
  }

  claim if bands.size == 1 { succeeds and identical(result, bands) }

  if bands.size == 1 { return bands }

  weights = bands.map(band => rough_weight(density, @spans_in(band, density), band, @max_splits))
  total = weights.sum()
  if total == 0.0 { fail Problem.no_weight }
  if not total.is_finite() { fail Problem.not_integrable }

  // Any smaller share has lost digits to underflow, and could never be settled.
  var weighty = List<Edges>()
  for k, band in bands {
    if weights[k] / total >= F64.smallest_normal() { weighty.push(band) }
  }

  weighty
}

pub fn Integrator.settle_each<E>(
  self,
  requests: [Request],
  density: fn(F64) -> F64 fails E,
) -> List<(Sample, Target)> {
  claim if succeeds {
    result.size == requests.size and every k, (_, target) in result {
      identical(target.tolerance, requests[k].tolerance / 2.0)
    }
  }

  claim if requests.size > 0 and not @is_beyond_reach(requests[0].edges) { first_spans called }

  requests.map(request => settle(density, @spans_in(request.edges, density), request, @max_splits))
}
