// The places where a model may jump or kink, and the bands that they divide a range into.

import ./band { Edges, Request }
import ./ends { Ends }
import ./problem { Problem }
import ./sample { Sample }
import ./sharing { share_nodes }

// The places are in order. They may repeat, or be outside the range.
pub type Cuts { pub readonly places: List<F64> }

pub fn Cuts.new(places: [F64]) -> Cuts {
  if places.find_where(x => x.is_nan()) is some(at) { fail Problem.bad_cut(at) }
  Cuts { places: places.sorted() }
}

// A band of a sample, which has its points from `start` up to `end`.
pub data Run { start: Size, end: Size, edges: Edges }

// Returns the bands that have weight, in order.
pub fn Cuts.divide_sample(self, sample: Sample) -> List<Run> {
  var runs = List<Run>(), start = 0
  while start < sample.points.size {
    run = @run_from(start, sample)
    runs.push(run)
    start = run.end
  }

  runs
}

fn Cuts.run_from(self, start: Size, sample: Sample) -> Run {
  first = sample.points[start].at
  next = @places.partition_point(cut => cut < first)
  above = @places.get(next) else F64.infinity()
  if above == first {
    return Run { start, end: start + 1, edges: Edges { low: first, high: first } }
  }

  below = @places.get(next - 1) else -F64.infinity()
  Run {
    start,
    end: sample.points.partition_point(point => point.at < above),
    edges: Edges { low: max(below, sample.low()), high: min(above, sample.high()) },
  }
}

// Returns a density's bands, in order, whether or not they have weight.
pub fn Cuts.divide_range(self, range: Edges) -> List<Edges> {
  var bands = List<Edges>(), low = range.low
  for cut in @places {
    if not (low < cut < range.high) { continue }
    bands.push(Edges { low, high: cut })
    low = cut
  }

  bands + [Edges { low, high: range.high }]
}

// Returns what's wanted of each of a density's bands that have weight.
pub fn Cuts.requests_for(
  self,
  bands: [Edges],
  range: Edges,
  count: Int,
  ends: Ends,
  tolerance: F64,
) -> List<Request> {
  if ends.fixes_low and bands[0].low != range.low { fail Problem.empty_end }
  if ends.fixes_high and bands[bands.size - 1].high != range.high { fail Problem.empty_end }

  counts = share_nodes(List.filled(bands.size, Int.max_value()), count, ends)
  List.filled_by(
    bands.size,
    k => @request_for(bands[k], counts[k], ends.of_band(k, bands.size), tolerance),
  )
}

// An edge that's a cut is kept out of the nodes' range, unless it's a fixed end.
fn Cuts.request_for(self, edges: Edges, count: Size, ends: Ends, tolerance: F64) -> Request {
  var low = edges.low, high = edges.high
  if @places.has(low) and not ends.fixes_low { low = low.nextafter(F64.infinity()) }
  if @places.has(high) and not ends.fixes_high { high = high.nextafter(-F64.infinity()) }
  if low > high { fail Problem.nothing_verified }

  Request { count, ends, low, high, tolerance, edges }
}
