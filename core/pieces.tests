fn weight_of(points: [Point]) -> F64 { points.sum(point => point.weight) }

fn disagreement(piece: Piece) -> F64 { (weight_of(piece.fine) - weight_of(piece.rough)).abs() }

const from_zero = Ray { edge: 0.0, direction: 1.0 }

test "the two opinions differ wherever a panel has a jump" {
  span = Span.panel(from_zero, 1.0, 2.0)
  for k in 1..2000 {
    piece = Piece.of(span, x => if x < 1.0 + F64(k) / 2000.0 { 1.0 } else { 0.0 })
    expect (weight_of(piece.fine) - F64(k) / 2000.0).abs() < 50.0 * disagreement(piece)
  }
}

test "the two opinions differ wherever a panel has two jumps" {
  (span, rise) = (Span.panel(from_zero, 1.0, 2.0), each(1.0, 0.7))
  for second in 1..200 {
    for first in 1..second {
      (a, b) = (F64(first) / 200.0, F64(second) / 200.0)
      piece = Piece.of(span, x => F64(Int(x > 1.0 + a)) + rise * F64(Int(x > 1.0 + b)))
      error = weight_of(piece.fine) - (1.0 - a) - rise * (1.0 - b)

      // Splitting goes on until the opinions are within a hundredth of what's allowed.
      expect error.abs() < 100.0 * disagreement(piece)
    }
  }
}

test "a tip finds the weight that's closer to the edge than any F64" {
  piece = Piece.of(Span.tip(Ray { edge: 1.0, direction: -1.0 }, 1e-14), x => (1.0 - x).pow(-0.9))
  expect weight_of(piece.fine).is_near(10.0 * 1e-14.pow(0.1), 1e-13) and disagreement(piece) < 1e-13
}

test "a tip whose weight is infinite isn't trusted" {
  piece = Piece.of(Span.tip(from_zero, 1e-9), x => 1.0 / x)
  expect disagreement(piece) >= 1.0
}

test "a density has to be finite and not negative" {
  value = each(-1.0, F64.nan(), F64.infinity())
  expect Piece.of(Span.tip(from_zero, 1.0), _ => value) fails :bad_density(_)
}
