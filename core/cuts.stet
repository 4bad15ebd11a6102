// The places where a model may jump or kink, and the bands that they divide a range into.

import ./band { Edges }
import ./problem { Problem }
import ./sample { Sample }

// The places are in order. They may repeat, or be outside the range.
pub type Cuts { pub readonly places: List<F64> }

pub fn Cuts.new(places: [F64]) -> Cuts {
  if places.find_where(x => x.is_nan()) is some(at) { fail Problem.bad_cut(at) }
  Cuts { places: places.sorted() }
}

// A band of a sample, which has its points from `start` up to `end`.
pub data Run { start: Size, end: Size, edges: Edges }

// Returns the bands that have weight, in order.
pub fn Cuts.divide_sample(self, sample: Sample) -> List<Run> {
  var runs = List<Run>(), start = 0
  while start < sample.points.size {
    run = @run_from(start, sample)
    runs.push(run)
    start = run.end
  }

  runs
}

fn Cuts.run_from(self, start: Size, sample: Sample) -> Run {
  first = sample.points[start].at
  next = @places.partition_point(cut => cut < first)
  above = @places.get(next) else F64.infinity()
  if above == first {
    return Run { start, end: start + 1, edges: Edges { low: first, high: first } }
  }

  below = @places.get(next - 1) else -F64.infinity()
  Run {
    start,
    end: sample.points.partition_point(point => point.at < above),
    edges: Edges { low: max(below, sample.low()), high: min(above, sample.high()) },
  }
}
