// Why what's true of each band is true of the rule that joins them.

part of rule

spec fn fits_count(band: Band, count: Int) -> Bool {
  band.count <= count
    and if band.outcome is :as_requested | :whole_sample {
      band.count == count
    } else {
      band.degree < gaussian_degree(count, band.ends)
    }
}

spec fn fits_run(band: Band, sample: Sample, run: Run, count: Int) -> Bool {
  run.start < run.end <= sample.points.size
    and count <= run.end - run.start
    and fits_count(band, count)
    and band.low == run.edges.low
    and band.high == run.edges.high
    and (every point in band.points {
      sample.points[run.start].at <= point.at <= sample.points[run.end - 1].at
    })
    and band.outcome is not :limited_by_density
    and (band.outcome is :whole_sample) == (count == run.end - run.start)
    and if band.outcome is :whole_sample {
      identical(band.points, sample.points[run.start..run.end])
    }
}

proof fn runs_are_joinable(
  bands: [Band],
  sample: Sample,
  runs: [Run],
  counts: [Int],
  cuts: [F64],
  ends: Ends,
) {
  require is_division(runs, sample, cuts), runs.size == bands.size, counts.size == runs.size
  require bands.size <= Size.max_items()
  require every k, band in bands { fits_run(band, sample, runs[k], counts[k]) }
  require every k, band in bands { band.ends == ends.of_band(k, bands.size) }
  claim are_in_order(bands)
  claim fit_range(bands, Edges { low: sample.low(), high: sample.high() }, ends)
}

proof fn counts_add_up(rule: Rule, counts: [Int]) {
  require counts.size == rule.bands.size, rule.nodes.size == rule.bands.sum(band => band.count)
  require every k, band in rule.bands { fits_count(band, counts[k]) }
  claim rule.nodes.size <= counts.sum()
  claim rule.outcome is :whole_sample or rule.answers(counts.sum(), rule.ends)
}

proof fn whole_bands_add_up(rule: Rule, sample: Sample, runs: [Run], counts: [Int], cuts: [F64]) {
  require is_division(runs, sample, cuts), runs.size == rule.bands.size, counts.size == runs.size
  require every k, band in rule.bands { fits_run(band, sample, runs[k], counts[k]) }
  claim counts.sum() <= runs.sum(run => run.end - run.start)
  claim (rule.outcome is :whole_sample) == (counts.sum() == runs.sum(run => run.end - run.start))
  claim if rule.outcome is :whole_sample { identical(points_of(rule), sample.points) }

  first_runs_add_up(rule.bands, sample, runs, counts, cuts, runs.size)
}

// What holds of the first `done` bands.
proof fn first_runs_add_up(
  bands: [Band],
  sample: Sample,
  runs: [Run],
  counts: [Int],
  cuts: [F64],
  done: Int,
) {
  require is_division(runs, sample, cuts), runs.size == bands.size, counts.size == runs.size
  require every k, band in bands { fits_run(band, sample, runs[k], counts[k]) }
  require 1 <= done <= runs.size
  claim runs[..done].sum(run => run.end - run.start) == runs[done - 1].end
  claim if every k in 0..done { bands[k].outcome is :whole_sample } {
    counts[..done].sum() == runs[done - 1].end
      and identical(points_in(bands[..done]), sample.points[..runs[done - 1].end])
  } else {
    counts[..done].sum() < runs[done - 1].end
  }

  claim every i in 0..runs[done - 1].end {
    any k in 0..done { runs[k].start <= i < runs[k].end }
  }

  if done > 1 {
    first_runs_add_up(bands, sample, runs, counts, cuts, done - 1)
  }
}

proof fn nodes_keep_to_runs(rule: Rule, sample: Sample, runs: [Run], counts: [Int], cuts: [F64]) {
  require is_division(runs, sample, cuts), runs.size == rule.bands.size, counts.size == runs.size
  require every k, band in rule.bands { fits_run(band, sample, runs[k], counts[k]) }
  claim keeps_bands_of(rule, sample.places(), cuts)

  nodes_are_in_bands(rule)
  prove every k, band in rule.bands {
    every point in band.points {
      every i in runs[k].start..runs[k].end { share_a_band(sample.places()[i], point.at, cuts) }
    }
  }

  prove every k, band in rule.bands {
    every point in band.points { share_a_band(sample.places()[runs[k].start], point.at, cuts) }
  }

  first_runs_add_up(rule.bands, sample, runs, counts, cuts, runs.size)
  prove every band in rule.bands {
    any node in rule.nodes { identical(node, band.points[0].at) }
  }
}

proof fn nodes_are_in_bands(rule: Rule) {
  claim every node in rule.nodes {
    any band in rule.bands {
      any point in band.points { identical(node, point.at) }
    }
  }

  claim every band in rule.bands {
    every point in band.points {
      any node in rule.nodes { identical(node, point.at) }
    }
  }
}

pub proof fn nodes_stay_off(
  rule: Rule,
  settled: [(Sample, Target)],
  requests: [Request],
  cuts: [F64],
) {
  require serves_requests(rule.bands, settled, requests)
  require every request in requests {
    avoids(request, cuts) and is_uncut(request.edges.low, request.edges.high, cuts)
  }

  claim stays_off(rule, cuts)

  nodes_are_in_bands(rule)
}
