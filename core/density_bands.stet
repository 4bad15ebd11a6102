// Integrates each of a density's bands as a range of its own, so that its error is judged against
// its own weight.

import ./band { Edges, Request }
import ./density { first_spans, rough_weight, settle }
import ./moments { Target }
import ./pieces { Span }
import ./problem { Problem }
import ./sample { Sample }

// Each band has all of `max_splits`, so that a hard one costs the others nothing.
pub data Integrator { breaks: [F64], max_splits: Int }

fn Integrator.spans_in<E>(self, band: Edges, density: fn(F64) -> F64 fails E) -> List<Span> {
  first_spans(density, band.low, band.high, @breaks)
}

// Returns the bands that have weight. They have to be known before any is settled, since they
// decide how many moments each needs. A lone band has all of the weight, if there's any.
pub fn Integrator.with_weight<E>(
  self,
  bands: [Edges],
  density: fn(F64) -> F64 fails E,
) -> List<Edges> {
  if bands.size == 1 { return bands }

  weights = bands.map(band => rough_weight(density, @spans_in(band, density), band, @max_splits))
  total = weights.sum()
  if total == 0.0 { fail Problem.no_weight }
  if not total.is_finite() { fail Problem.not_integrable }

  // Any smaller share has lost digits to underflow, and could never be settled.
  var weighty = List<Edges>()
  for k, band in bands {
    if weights[k] / total >= F64.smallest_normal() { weighty.push(band) }
  }

  weighty
}

pub fn Integrator.settle_each<E>(
  self,
  requests: [Request],
  density: fn(F64) -> F64 fails E,
) -> List<(Sample, Target)> {
  requests.map(request => settle(density, @spans_in(request.edges, density), request, @max_splits))
}
