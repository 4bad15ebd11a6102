// What it means for one rule to be another in other units. This shares no code with `convert`.

import ./band { Band }
import ./ends { Ends }
import ./jacobi { Point }
import ./rule { Rule, points_in, points_of }

pub spec fn is_converted(found: Rule, given: Rule, scale: F64, shift: F64) -> Bool {
  are_converted_points(points_of(found), points_of(given), scale, shift)
    and are_converted_bands(found.bands, given.bands, scale, shift)
    and are_converted_edges((found.low, found.high), (given.low, given.high), scale, shift)
    and are_converted_ends(found.ends, given.ends, scale)
    and found.degree == given.degree
    and found.outcome == given.outcome
    and identical(found.tolerance, given.tolerance)
    and identical(found.total_weight, given.total_weight)
}

pub spec fn are_converted_bands(found: [Band], given: [Band], scale: F64, shift: F64) -> Bool {
  found.size == given.size and every k, band in found {
    is_converted_band(band, given[counterpart(k, found.size, scale)], scale, shift)
  }
}

pub spec fn is_converted_band(found: Band, given: Band, scale: F64, shift: F64) -> Bool {
  opaque

  are_converted_points(found.points, given.points, scale, shift)
    and are_converted_edges((found.low, found.high), (given.low, given.high), scale, shift)
    and are_converted_ends(found.ends, given.ends, scale)
    and (found.count, found.degree, found.outcome) == (given.count, given.degree, given.outcome)
    and identical(found.share, given.share)
}

spec fn counterpart(k: Int, size: Int, scale: F64) -> Int {
  if scale < 0.0 { size - 1 - k } else { k }
}

spec fn are_converted_points(found: [Point], given: [Point], scale: F64, shift: F64) -> Bool {
  found.size == given.size and every k, point in found {
    source = given[counterpart(k, found.size, scale)]
    identical(point.at, scale * source.at + shift) and identical(point.weight, source.weight)
  }
}

spec fn are_converted_edges(found: (F64, F64), given: (F64, F64), scale: F64, shift: F64) -> Bool {
  (low, high) = if scale < 0.0 { (given.1, given.0) } else { given }
  is_converted_edge(found.0, low, scale, shift) and is_converted_edge(found.1, high, scale, shift)
}

spec fn is_converted_edge(found: F64, given: F64, scale: F64, shift: F64) -> Bool {
  if given.is_finite() {
    found.is_finite() and identical(found, scale * given + shift)
  } else {
    found.abs() == F64.infinity()
  }
}

spec fn are_converted_ends(found: Ends, given: Ends, scale: F64) -> Bool {
  if scale < 0.0 {
    found.fixes_low == given.fixes_high and found.fixes_high == given.fixes_low
  } else {
    found == given
  }
}

// True if the formula takes no node onto an edge of its band that's inside the range.
pub spec fn keeps_off_cuts(given: Rule, scale: F64, shift: F64) -> Bool {
  every band in given.bands {
    every point in band.points {
      every cut in [band.low, band.high] {
        if given.low < cut < given.high and point.at != cut {
          scale * point.at + shift != scale * cut + shift
        }
      }
    }
  }
}

// Rounding may make two places meet, but never pass each other.
pub proof fn keeps_order(a: F64, b: F64, scale: F64, shift: F64) {
  require a <= b
  claim if (scale * a + shift).is_finite() and (scale * b + shift).is_finite() {
    if scale < 0.0 {
      scale * a + shift >= scale * b + shift
    } else {
      scale * a + shift <= scale * b + shift
    }
  }
}

pub proof fn rule_follows_bands(found: Rule, given: Rule, scale: F64, shift: F64) {
  require are_converted_bands(found.bands, given.bands, scale, shift)
  claim are_converted_points(points_of(found), points_of(given), scale, shift)
  claim found.outcome == given.outcome
  claim found.degree == given.degree

  points_follow_bands(found.bands, given.bands, scale, shift)
  prove every k, band in given.bands {
    twin = found.bands[counterpart(k, found.bands.size, scale)]
    twin.outcome == band.outcome and twin.degree == band.degree
  }
}

proof fn points_follow_bands(found: [Band], given: [Band], scale: F64, shift: F64) {
  require are_converted_bands(found, given, scale, shift)
  claim are_converted_points(points_in(found), points_in(given), scale, shift)

  if found.size > 0 {
    last = found.size - 1
    prove identical(points_in(found), points_in(found[..last]) + found[last].points)
    if scale < 0.0 {
      points_follow_bands(found[..last], given[1..], scale, shift)
      prove identical(points_in(given), given[0].points + points_in(given[1..]))
    } else {
      points_follow_bands(found[..last], given[..last], scale, shift)
      prove identical(points_in(given), points_in(given[..last]) + given[last].points)
    }
  }
}
