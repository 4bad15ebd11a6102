// A running total whose rounding doesn't build up. A plain one is off by about 1e-11 after a
// million equal terms, and `math.ExactSum` is too slow for an inner loop.

// `lost` is what rounding has left out of `rounded`, and goes in with the next term (Kahan, 1965).
pub type Total { pub readonly rounded: F64, lost: F64 }

pub fn Total.new(start: F64) -> Total { Total { rounded: start, lost: 0.0 } }

pub fn Total.add(edit self, term: F64) {
  owed = term + @lost
  sum = @rounded + owed

  // An infinite total would otherwise turn into NaN.
  lost = owed - (sum - @rounded)
  self = Total { rounded: sum, lost: if lost.is_finite() { lost } else { 0.0 } }
}
