// Builds the polynomials that are orthogonal under a set of weighted points.

import ./jacobi { Point, Step }
import ./total { Total }

// Returns the first `count` steps of their recurrence, or one for each point if that's fewer. The
// points have to be in ascending order, with the bulk of their weight around 0.
//
// Each point is folded into the matrix by plane rotations (Gragg and Harrod, 1984). Running the
// recurrence over the points, as Stieltjes did, loses orthogonality once a node settles on an
// outlier, and then puts a second node there.
pub fn recurrence(points: [Point], count: Size) -> List<Step> {
  var steps = List<RunningStep>()

  // Going outward from 0 keeps a far point's rounding errors out of what the near ones built.
  var right = points.partition_point(point => point.at < 0.0)
  var left = right
  while left > 0 or right < points.size {
    goes_left = right == points.size or (left > 0 and -points[left - 1].at < points[right].at)
    if goes_left { left -= 1 } else { right += 1 }

    point = points[if goes_left { left } else { right - 1 }]
    if steps.size < count {
      steps.push(RunningStep { alpha: Total(point.at), beta: Total(0.0) })
    }

    fold_in(edit steps, point)
  }

  steps.map(step => Step { alpha: step.alpha.rounded, beta: step.beta.rounded })
}

// Each point of a large sample changes a step only slightly, so the changes are kept as totals.
data RunningStep { alpha: Total, beta: Total }

// Chases the new point down the matrix. `kept` and `given` are the squares of each rotation's
// cosine and sine.
fn fold_in(edit steps: [RunningStep], point: Point) {
  var incoming = point.weight, kept = 1.0, given = 0.0, moved = 0.0
  for edit step in steps {
    (beta, was_given, was_moved) = (step.beta.rounded, given, moved)
    joined = beta + incoming

    // These are the same, but subtracting most of beta would cost it its digits.
    if given < 0.5 {
      step.beta.add(incoming - given * joined)
    } else {
      step.beta = Total(kept * joined)
    }

    (kept, given) = if joined > 0.0 { (beta / joined, incoming / joined) } else { (1.0, 0.0) }

    moved = given * (step.alpha.rounded - point.at) - kept * was_moved
    step.alpha.add(was_moved - moved)

    // Dividing first keeps the square of a light point's effect from underflowing.
    incoming = if given > 0.0 { moved * (moved / given) } else { was_given * beta }
  }
}
