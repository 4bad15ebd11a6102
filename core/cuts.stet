// The places where a model may jump or kink, and the bands that they divide a range into.

import ./edges { Edges }
import ./ends { Ends }
import ./problem { Problem }
import ./request { Request }
import ./sample { Sample }
import ./sharing { share_nodes }

// The places are in order. They may repeat, or be outside the range.
pub type Cuts { pub readonly places: List<F64> }
  claim every j in 0..@places.size {
    every i in 0..=j { @places[i] <= @places[j] }
  }

// True if no cut lies between two places, or on just one of them.
pub spec fn share_a_band(a: F64, b: F64, cuts: [F64]) -> Bool {
  every cut in cuts { (a < cut) == (b < cut) and (a > cut) == (b > cut) }
}

pub spec fn is_uncut(low: F64, high: F64, cuts: [F64]) -> Bool {
  every cut in cuts { not (low < cut < high) }
}

pub fn Cuts.new(places: [F64]) -> Cuts {
  claim succeeds == every x in places { not x.is_nan() }
  claim if succeeds { is_permutation(result.places, places) }

  if places.find_where(x => x.is_nan()) is some(at) { fail Problem.bad_cut(at) }
  Cuts { places: places.sorted() }
}

// A band of a sample, which has its points from `start` up to `end`.
pub data Run { start: Size, end: Size, edges: Edges }

pub fn sizes_of(runs: [Run]) -> List<Int> { runs.map(run => run.end - run.start) }

// Returns the bands that have weight, in order.
pub fn Cuts.divide_sample(self, sample: Sample) -> List<Run> {
  claim is_division(result, sample, @places)
  claim result.sum(run => run.end - run.start) == sample.points.size

  var runs = List<Run>(), start = 0
  while start < sample.points.size {
    invariant start == (runs.last()?.end else 0)

    run = @run_from(start, sample)
    runs.push(run)
    start = run.end
  }

  runs
}

// True if the runs are all of the sample's bands, in order.
pub spec fn is_division(runs: [Run], sample: Sample, cuts: [F64]) -> Bool {
  runs.size > 0 and runs[runs.size - 1].end == sample.points.size and every k, run in runs {
    is_band(run, sample, cuts) and run.start == if k == 0 { 0 } else { runs[k - 1].end }
  }
}

// True if the run's points share a band, which the next point isn't in, and no cut is between its
// edges.
pub spec fn is_band(run: Run, sample: Sample, cuts: [F64]) -> Bool {
  points = sample.points[..]
  encloses(run, sample)
    and is_uncut(run.edges.low, run.edges.high, cuts)
    and share_a_band(points[run.start].at, points[run.end - 1].at, cuts)
    and (run.end == points.size or not share_a_band(points[run.start].at, points[run.end].at, cuts))
}

// True if the run's edges are around its points, and within the sample's range.
pub spec fn encloses(run: Run, sample: Sample) -> Bool {
  run.start < run.end <= sample.points.size
    and sample.low() <= run.edges.low <= sample.points[run.start].at
    and sample.points[run.end - 1].at <= run.edges.high <= sample.high()
}

fn Cuts.run_from(self, start: Size, sample: Sample) -> Run {
  require sample.high().is_finite()
  claim result.start == start and is_band(result, sample, @places)

  first = sample.points[start].at
  next = @places.partition_point(cut => cut < first)
  above = @places.get(next) else F64.infinity()
  if above == first {
    return Run { start, end: start + 1, edges: Edges { low: first, high: first } }
  }

  below = @places.get(next - 1) else -F64.infinity()
  Run {
    start,
    end: sample.points.partition_point(point => point.at < above),
    edges: Edges { low: max(below, sample.low()), high: min(above, sample.high()) },
  }
}

// Returns a density's bands, in order, whether or not they have weight.
pub fn Cuts.divide_range(self, range: Edges) -> List<Edges> {
  claim result.size > 0 and every band in result { is_uncut(band.low, band.high, @places) }
  claim if @places.size == 0 { result.size == 1 and identical(result[0], range) }

  var bands = List<Edges>(), low = range.low
  for k, cut in @places {
    invariant every i in 0..k { not (low < @places[i] < range.high) }

    if not (low < cut < range.high) { continue }
    bands.push(Edges { low, high: cut })
    low = cut
  }

  bands + [Edges { low, high: range.high }]
}

// Returns what's wanted of each of a density's bands that have weight.
pub fn Cuts.requests_for(
  self,
  bands: [Edges],
  range: Edges,
  count: Int,
  ends: Ends,
  tolerance: F64,
) -> List<Request> {
  claim if succeeds {
    counts = share_nodes(List.filled(bands.size, Int.max_value()), count, ends)
    result.size == bands.size and every k, request in result {
      identical(request.edges, bands[k]) and request.count == counts[k]
    }
  }

  claim if succeeds {
    count >= ends.fewest_nodes() and result.sum(request => request.count) == count
  }

  claim if succeeds {
    every k, request in result {
      request.ends == ends.of_band(k, bands.size)
        and identical(request.tolerance, tolerance)
        and avoids(request, @places)
    }
  }

  claim if @places.size == 0 and bands == [range] and range.low < range.high {
    succeeds == (count >= ends.fewest_nodes())
  }

  if ends.fixes_low and bands[0].low != range.low { fail Problem.empty_end }
  if ends.fixes_high and bands[bands.size - 1].high != range.high { fail Problem.empty_end }

  counts = share_nodes(List.filled(bands.size, Int.max_value()), count, ends)
  List.filled_by(
    bands.size,
    k => @request_for(bands[k], counts[k], ends.of_band(k, bands.size), tolerance),
  )
}

// True if the nodes' range only takes in an edge that's a cut if it's a fixed end.
pub spec fn avoids(request: Request, cuts: [F64]) -> Bool {
  every cut in cuts {
    (cut != request.edges.low or request.ends.fixes_low or cut < request.low)
      and (cut != request.edges.high or request.ends.fixes_high or request.high < cut)
  }
}

// An edge that's a cut is kept out of the nodes' range, unless it's a fixed end.
fn Cuts.request_for(self, edges: Edges, count: Size, ends: Ends, tolerance: F64) -> Request {
  claim if succeeds { avoids(result, @places) }

  var low = edges.low, high = edges.high
  if @places.has(low) and not ends.fixes_low { low = just_above(low) }
  if @places.has(high) and not ends.fixes_high { high = -just_above(-high) }
  if low > high { fail Problem.nothing_verified }

  Request { count, ends, low, high, tolerance, edges }
}

fn just_above(x: F64) -> F64 {
  next = x.nextafter(F64.infinity())
  if next > x { next } else { panic("no F64 is above {x}") }
}
