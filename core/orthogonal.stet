// Builds the polynomials that are orthogonal under a set of weighted points.

import ./jacobi { Point, Step }

// Returns the first `count` steps of their recurrence, or one for each point if that's fewer. The
// points have to be in ascending order, with the bulk of their weight around 0.
//
// Each point is folded into the matrix by plane rotations (Gragg and Harrod, 1984). Running the
// recurrence over the points, as Stieltjes did, loses orthogonality once a node settles on an
// outlier, and then puts a second node there.
pub fn recurrence(points: [Point], count: Size) -> List<Step> {
  var steps = List<Step>()

  // Going outward from 0 keeps a far point's rounding errors out of what the near ones built.
  var right = points.partition_point(point => point.at < 0.0)
  var left = right
  while left > 0 or right < points.size {
    goes_left = right == points.size or (left > 0 and -points[left - 1].at < points[right].at)
    if goes_left { left -= 1 } else { right += 1 }

    point = points[if goes_left { left } else { right - 1 }]
    if steps.size < count { steps.push(Step { alpha: point.at, beta: 0.0 }) }
    fold_in(edit steps, point)
  }

  steps
}

// Chases the new point down the matrix. `kept` and `given` are the squares of each rotation's
// cosine and sine.
fn fold_in(edit steps: [Step], point: Point) {
  var incoming = point.weight, kept = 1.0, given = 0.0, moved = 0.0
  for edit step in steps {
    (beta, was_given, was_moved) = (step.beta, given, moved)
    joined = beta + incoming
    step.beta = kept * joined
    (kept, given) = if joined > 0.0 { (beta / joined, incoming / joined) } else { (1.0, 0.0) }

    moved = given * (step.alpha - point.at) - kept * was_moved
    step.alpha -= moved - was_moved

    // Dividing first keeps the square of a light point's effect from underflowing.
    incoming = if given > 0.0 { moved * (moved / given) } else { was_given * beta }
  }
}
