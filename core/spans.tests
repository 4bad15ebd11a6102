import ./pieces { Piece }

fn length_of(span: Span) -> F64 { Piece.of(span, _ => 1.0).fine.sum(point => point.weight) }

test "the first spans cover the range once" {
  (low, high) = each((0.0, 1.0), (-7.0, -3.0), (1e9, 1e9 + 1.0), (0.0, 1e300))
  total = spans_between(low, high).sum(length_of)
  expect (total / (high - low)).is_near(1.0, 1e-14)
}

test "a span's parts cover it once" {
  from_zero = Ray { edge: 0.0, direction: 1.0 }
  span = each(Span.tip(from_zero, 3.0), Span.panel(from_zero, 1.0, 4.0))
  parts = span.split() else panic("too small")
  expect parts.sum(length_of).is_near(3.0, 1e-14)
}
