// Builds a sample's rule, with a band for each run of values between the cuts.

part sample_rule_spec

import ./band { Band, gaussian_degree, whole_band }
import ./cuts { Cuts, Run, encloses, is_division, is_uncut, share_a_band, sizes_of }
import ./edges { Edges }
import ./ends { Ends }
import ./jacobi { Point }
import ./moments { Target }
import ./problem { Problem }
import ./request { Request, is_well_formed }
import ./rule {
  Rule, are_in_order, counts_add_up, fit_range, fits_count, join, nodes_are_in_bands, points_in,
  points_of,
}
import ./sample { Sample, frame_of }
import ./search { answers, band_for_sample, is_largest_verified }
import ./sharing { share_nodes }

pub fn rule_for_sample(sample: Sample, cuts: Cuts, count: Int, ends: Ends, tolerance: F64) -> Rule {
  // As a `proved require`, this would make every importer prove much of the package again.
  require sample.low().is_finite() and sample.high().is_finite()

  spec needed = cuts.divide_sample(sample).size

  claim needed <= sample.points.size and (needed == 1 or cuts.places.size > 0)
  claim if count >= needed and count >= ends.fewest_nodes() {
    succeeds or (fails Problem.nothing_verified and sample.points.size > count)
  } else {
    fails
  }

  claim if succeeds {
    result.answers(count, ends) and result.nodes.size <= sample.points.size
  }

  claim if succeeds { result.outcome is not :limited_by_density }
  claim if succeeds { result.low == sample.low() and result.high == sample.high() }
  claim if succeeds {
    (result.outcome is :whole_sample) == (sample.points.size <= count)
  }

  claim if succeeds and result.outcome is :whole_sample {
    identical(points_of(result), sample.points)
  }

  claim if succeeds { keeps_bands_of(result, sample.places(), cuts.places) }
  claim if succeeds {
    serves_sample(result.bands, sample, cuts, count, ends, tolerance)
  }

  claim if succeeds { identical(result.tolerance, tolerance) }

  runs = cuts.divide_sample(sample)
  counts = share_nodes(sizes_of(runs), count, ends)
  var bands = List<Band>()
  for k, run in runs {
    invariant bands.size == k and every i, band in bands {
      serves_run(band, sample, runs[i], counts[i], ends.of_band(i, runs.size), tolerance)
    }

    invariant every i, band in bands { fits_run(band, sample, runs[i], counts[i]) }
    invariant every i, band in bands { band.ends == ends.of_band(i, runs.size) }

    bands.push(band_for_run(sample, run, counts[k], ends.of_band(k, runs.size), tolerance))
  }

  range = Edges { low: sample.low(), high: sample.high() }
  proof runs_are_joinable(bands, sample, runs, counts, cuts.places, ends)
  built = join(bands, range, ends, tolerance, sample.total_weight, :sample)
  prove serves_sample(built.bands, sample, cuts, count, ends, tolerance) by {
    prove every k, band in built.bands {
      serves_run(band, sample, runs[k], counts[k], ends.of_band(k, runs.size), tolerance)
    }

    unfold serves_sample(built.bands, sample, cuts, count, ends, tolerance)
  }

  proof counts_add_up(built, counts)
  proof whole_bands_add_up(built, sample, runs, counts, cuts.places)
  proof nodes_keep_to_runs(built, sample, runs, counts, cuts.places)
  built
}

// The nodes stay between the run's own least and greatest values, which keeps them off the cuts.
fn band_for_run(sample: Sample, run: Run, count: Size, ends: Ends, tolerance: F64) -> Band {
  require run.end <= sample.points.size and 1 <= count <= run.end - run.start
  proved require sample.low().is_finite() and sample.high().is_finite() and encloses(run, sample)
  proved require run.start == 0 or not ends.fixes_low
  proved require run.end == sample.points.size or not ends.fixes_high
  claim succeeds or (fails Problem.nothing_verified and count < run.end - run.start)
  claim if succeeds { serves_run(result, sample, run, count, ends, tolerance) }
  claim if succeeds { fits_run(result, sample, run, count) }

  points = sample.points[run.start..run.end]
  (low, high) = (points[0].at, points[points.size - 1].at)
  request = Request { count, ends, low, high, tolerance, edges: run.edges }
  if points.size == sample.points.size { return band_for_points(points, sample, request) }

  own = Sample.of_points(points)
  band_for_points(points, own, Request { ..request, share: own.total_weight })
}

// `own` has the same points, with weights that add up to 1.
fn band_for_points(points: [Point], own: Sample, request: Request) -> Band {
  proved require is_well_formed(points, points.size, request) and request.fits_edges()

  if points.size <= request.count {
    whole_band(points, request)
  } else {
    band_for_sample(own, request)
  }
}
