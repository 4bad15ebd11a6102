// The recurrence matrix of a family of orthogonal polynomials, and the Gaussian rule that it holds.

// A place on the line, and how much it counts.
pub data Point { at: F64, weight: F64 }

// One step of the recurrence p[k + 1](x) = (x - alpha) * p[k](x) - beta * p[k - 1](x). The first
// step has no p[k - 1], and its beta is the total weight.
//
// A list of steps stands for the symmetric tridiagonal matrix that has the alphas on its diagonal,
// and the square roots of the later betas beside it.
pub data Step { alpha: F64, beta: F64 }

// An eigenvalue takes two or three sweeps. LAPACK gives up after this many too.
const max_sweeps = 30

// Returns the Gaussian rule that has a node for each step, in ascending order, or none if rounding
// keeps it from converging.
//
// The nodes are the matrix's eigenvalues, and the weights come from the first components of its
// eigenvectors (Golub and Welsch, 1969).
pub fn gaussian_points(steps: [Step]) -> List<Point>? {
  total = (try steps.first()).beta
  var rows = List.filled_by(steps.size, k => Row {
    diagonal: steps[k].alpha,
    beside: if k + 1 < steps.size { steps[k + 1].beta.sqrt() } else { 0.0 },
    component: if k == 0 { 1.0 } else { 0.0 },
  })

  for top in 0..rows.size {
    if not isolate_first(edit rows[top..]) { return none }
  }

  var points = rows.map(row => Point { at: row.diagonal, weight: total * row.component.powi(2) })
  points.sort_by(point => point.at)
  points
}

// A row of the matrix as it's being diagonalized. `beside` joins it to the next row, and
// `component` is the first component of what will be its eigenvector.
data Row { diagonal: F64, beside: F64, component: F64 }

// Sweeps until the first row's diagonal is an eigenvalue, and returns whether that happened.
fn isolate_first(edit rows: [Row]) -> Bool {
  for _ in 0..max_sweeps {
    size = block_size(rows)
    if size < 2 { return true }
    sweep(edit rows[..size])
  }

  // No sweep can part two eigenvalues that are equal but for rounding.
  rows[0].beside.abs() < F64.epsilon() * rows[0].diagonal.abs()
}

// Counts the leading rows that are joined to each other.
fn block_size(rows: [Row]) -> Size {
  for k in 1..rows.size {
    if are_apart(rows[k - 1], rows[k]) { return k }
  }

  rows.size
}

// Returns whether cutting two rows apart would change no more than rounding does. The usual test
// looks only at the diagonal, and would cut off a node whose weight is tiny before it had any.
fn are_apart(upper: Row, lower: Row) -> Bool {
  rounding = F64.epsilon() * (upper.diagonal.abs() + lower.diagonal.abs())
  (a, b) = (upper.component.abs(), lower.component.abs())
  upper.beside == 0.0 or upper.beside.abs() < rounding * (min(a, b) / max(a, b))
}

// One implicit QL step with Wilkinson's shift. It works from the bottom up, which keeps the small
// nodes and the tiny outer weights of a long-tailed distribution accurate.
fn sweep(edit rows: [Row]) {
  require rows.size >= 2

  last = rows.size - 1
  slope = (rows[1].diagonal - rows[0].diagonal) / (2.0 * rows[0].beside)
  shift = rows[0].diagonal - rows[0].beside / (slope + slope.hypot(1.0).copysign(slope))

  var pivot = rows[last].diagonal - shift, sine = 1.0, cosine = 1.0, moved = 0.0
  for k in reverse 0..last {
    (upper, lower) = (rows[k], rows[k + 1])
    (bulge, beside) = (sine * upper.beside, cosine * upper.beside)
    length = bulge.hypot(pivot)
    (sine, cosine) = if length == 0.0 { (0.0, 1.0) } else { (bulge / length, pivot / length) }

    diagonal = lower.diagonal - moved
    turn = (upper.diagonal - diagonal) * sine + 2.0 * cosine * beside
    moved = sine * turn
    pivot = cosine * turn - beside
    rows[k + 1] = Row {
      diagonal: diagonal + moved,
      beside: length,
      component: sine * upper.component + cosine * lower.component,
    }

    rows[k].component = cosine * upper.component - sine * lower.component
  }

  rows[0].diagonal -= moved
  rows[0].beside = pivot
  rows[last].beside = 0.0
}

// The recurrence of Legendre's polynomials, which are orthogonal under an even weight from 0 to 1.
pub fn legendre_steps(count: Size) -> List<Step> {
  List.filled_by(count, k => Step {
    alpha: 0.5,
    beta: if k == 0 { 1.0 } else { 0.25 / (4.0 - 1.0 / F64(k).powi(2)) },
  })
}
