// Rules with a node fixed at one end of the range (Gauss-Radau) or at both (Gauss-Lobatto).

import ./jacobi { Step }

// Which ends of the data's range have to be nodes.
pub table Ends | fixes_low: Bool | fixes_high: Bool {
  neither      | false           | false
  low          | true            | false
  high         | false           | true
  both         | true            | true
}

pub fn Ends.count(self) -> Int { Int(@fixes_low) + Int(@fixes_high) }

pub fn Ends.fewest_nodes(self) -> Int { max(1, @count()) }

// Returns the degree of a rule of `size` nodes. Each fixed node costs one.
pub fn Ends.degree(self, size: Int) -> Int { 2 * size - 1 - @count() }

internal fn Ends.mirrored(self) -> Ends {
  match self {
    :low => :high
    :high => :low
    :neither | :both => self
  }
}

// Returns the ends that are fixed in the band at this position, of a rule that has so many bands.
internal fn Ends.of_band(self, position: Int, bands: Int) -> Ends {
  Ends.of(@fixes_low and position == 0, @fixes_high and position == bands - 1)
}

internal fn Ends.of(fixes_low: Bool, fixes_high: Bool) -> Ends {
  match (fixes_low, fixes_high) {
    (false, false) => :neither
    (true, false) => :low
    (false, true) => :high
    (true, true) => :both
  }
}

// Returns the matrix of `size` rows that has the fixed ends among its eigenvalues, and differs from
// `steps` only in its last row (Golub, 1973). Returns none if there are too few steps.
pub fn pin(steps: [Step], ends: Ends, size: Int, low: F64, high: F64) -> List<Step>? {
  require size >= ends.fewest_nodes()

  // With both ends fixed, nothing of the last step is left.
  if steps.size < size - Int(ends is :both) { return none }

  leading = steps[..size - 1]
  last = match ends {
    :neither => steps[size - 1]
    :low => step_with_root(leading, steps[size - 1].beta, low)
    :high => step_with_root(leading, steps[size - 1].beta, high)
    :both => {
      beta = (high - low) / (inverse_pivot(leading, low) - inverse_pivot(leading, high))
      step_with_root(leading, beta, low)
    }
  }

  leading + [last]
}

// Returns the step after `leading` whose polynomial is 0 at `root`.
fn step_with_root(leading: [Step], beta: F64, root: F64) -> Step {
  Step { alpha: root + beta * inverse_pivot(leading, root), beta }
}

// Returns -p[n - 1](x) / p[n](x), for n steps. The polynomials themselves could overflow.
fn inverse_pivot(steps: [Step], x: F64) -> F64 {
  var inverse = 0.0
  for step in steps { inverse = 1.0 / (step.alpha - x - step.beta * inverse) }
  inverse
}
