// What a sample's rule promises, and why that follows from what's true of each band.

part of sample_rule

// True if no cut is inside a band, each node shares its band with one of the places, and each place
// shares its band with a node.
pub spec fn keeps_bands_of(rule: Rule, places: [F64], cuts: [F64]) -> Bool {
  (every band in rule.bands { is_uncut(band.low, band.high, cuts) })
    and (every node in rule.nodes {
      any x in places { share_a_band(x, node, cuts) }
    })
    and (every x in places {
      any node in rule.nodes { share_a_band(x, node, cuts) }
    })
}

// True if there's a band for each of the sample's, which was asked for its share of the nodes.
pub spec fn serves_sample(
  bands: [Band],
  sample: Sample,
  cuts: Cuts,
  count: Int,
  ends: Ends,
  tolerance: F64,
) -> Bool {
  opaque

  if not (0 < count <= Int.max_value()) { return false }

  runs = cuts.divide_sample(sample)
  counts = share_nodes(sizes_of(runs), count, ends) catch _ { return false }
  bands.size == runs.size
    and counts.size == runs.size
    and runs.size <= Size.max_items()
    and every k, band in bands {
      serves_run(band, sample, runs[k], counts[k], ends.of_band(k, runs.size), tolerance)
    }
}

// True if the band is the run's points themselves, or else the largest rule that's verified against
// them.
spec fn serves_run(
  band: Band,
  sample: Sample,
  run: Run,
  count: Int,
  ends: Ends,
  tolerance: F64,
) -> Bool {
  opaque

  if not (run.start < run.end <= sample.points.size and 1 <= count <= run.end - run.start) {
    return false
  }

  points = sample.points[run.start..run.end]
  (low, high) = (points[0].at, points[points.size - 1].at)
  request = Request { count, ends, low, high, tolerance, edges: run.edges, share: band.share }
  answers(band, request)
    and if count == points.size {
      band.outcome is :whole_sample and identical(band.points, points)
    } else if points.size == sample.points.size {
      band.share == 1.0 and is_largest_for(band, sample, request)
    } else {
      own = Sample.of_points(points) catch _ { return false }
      identical(band.share, own.total_weight) and is_largest_for(band, own, request)
    }
}

spec fn is_largest_for(band: Band, own: Sample, request: Request) -> Bool {
  degree = gaussian_degree(request.count, request.ends)
  0 <= degree <= 2 * Size.max_items()
    and is_largest_verified(
      band,
      own,
      Target.new(own.points, frame_of(own), degree, request.tolerance),
      request,
    )
}

spec fn fits_run(band: Band, sample: Sample, run: Run, count: Int) -> Bool {
  run.start < run.end <= sample.points.size
    and count <= run.end - run.start
    and fits_count(band, count)
    and band.low == run.edges.low
    and band.high == run.edges.high
    and (every point in band.points {
      sample.points[run.start].at <= point.at <= sample.points[run.end - 1].at
    })
    and band.outcome is not :limited_by_density
    and (band.outcome is :whole_sample) == (count == run.end - run.start)
    and if band.outcome is :whole_sample {
      identical(band.points, sample.points[run.start..run.end])
    }
}

proof fn runs_are_joinable(
  bands: [Band],
  sample: Sample,
  runs: [Run],
  counts: [Int],
  cuts: [F64],
  ends: Ends,
) {
  require is_division(runs, sample, cuts), runs.size == bands.size, counts.size == runs.size
  require bands.size <= Size.max_items()
  require every k, band in bands { fits_run(band, sample, runs[k], counts[k]) }
  require every k, band in bands { band.ends == ends.of_band(k, bands.size) }
  claim are_in_order(bands)
  claim fit_range(bands, Edges { low: sample.low(), high: sample.high() }, ends)
}

proof fn whole_bands_add_up(rule: Rule, sample: Sample, runs: [Run], counts: [Int], cuts: [F64]) {
  require is_division(runs, sample, cuts), runs.size == rule.bands.size, counts.size == runs.size
  require every k, band in rule.bands { fits_run(band, sample, runs[k], counts[k]) }
  claim counts.sum() <= runs.sum(run => run.end - run.start)
  claim (rule.outcome is :whole_sample) == (counts.sum() == runs.sum(run => run.end - run.start))
  claim if rule.outcome is :whole_sample { identical(points_of(rule), sample.points) }

  first_runs_add_up(rule.bands, sample, runs, counts, cuts, runs.size)
}

// What holds of the first `done` bands.
proof fn first_runs_add_up(
  bands: [Band],
  sample: Sample,
  runs: [Run],
  counts: [Int],
  cuts: [F64],
  done: Int,
) {
  require is_division(runs, sample, cuts), runs.size == bands.size, counts.size == runs.size
  require every k, band in bands { fits_run(band, sample, runs[k], counts[k]) }
  require 1 <= done <= runs.size
  claim runs[..done].sum(run => run.end - run.start) == runs[done - 1].end
  claim if every k in 0..done { bands[k].outcome is :whole_sample } {
    counts[..done].sum() == runs[done - 1].end
      and identical(points_in(bands[..done]), sample.points[..runs[done - 1].end])
  } else {
    counts[..done].sum() < runs[done - 1].end
  }

  claim every i in 0..runs[done - 1].end {
    any k in 0..done { runs[k].start <= i < runs[k].end }
  }

  if done > 1 {
    first_runs_add_up(bands, sample, runs, counts, cuts, done - 1)
  }
}

proof fn nodes_keep_to_runs(rule: Rule, sample: Sample, runs: [Run], counts: [Int], cuts: [F64]) {
  require is_division(runs, sample, cuts), runs.size == rule.bands.size, counts.size == runs.size
  require every k, band in rule.bands { fits_run(band, sample, runs[k], counts[k]) }
  claim keeps_bands_of(rule, sample.places(), cuts)

  nodes_are_in_bands(rule)
  prove every k, band in rule.bands {
    every point in band.points {
      every i in runs[k].start..runs[k].end { share_a_band(sample.places()[i], point.at, cuts) }
    }
  }

  prove every k, band in rule.bands {
    every point in band.points { share_a_band(sample.places()[runs[k].start], point.at, cuts) }
  }

  first_runs_add_up(rule.bands, sample, runs, counts, cuts, runs.size)
  prove every band in rule.bands {
    any node in rule.nodes { identical(node, band.points[0].at) }
  }

  prove every k, run in runs {
    every i in run.start..run.end {
      any node in rule.nodes { share_a_band(sample.places()[i], node, cuts) }
    }
  } by {
    prove any node in rule.nodes { identical(node, rule.bands[k].points[0].at) }
    prove share_a_band(sample.places()[i], rule.bands[k].points[0].at, cuts)
  }

  prove every i in 0..sample.points.size {
    any node in rule.nodes { share_a_band(sample.places()[i], node, cuts) }
  } by {
    prove any k in 0..runs.size { runs[k].start <= i < runs[k].end }
  }
}
