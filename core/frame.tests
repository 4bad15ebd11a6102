test "the median goes to 0 and the farther end to 1, at any scale" {
  scale = each(1.0, 4e307, 5e-324)
  frame = Frame.new(-4.0 * scale, -2.0 * scale, 2.0 * scale)
  expect (frame.low, frame.to_unit(-2.0 * scale), frame.high) == (-0.5, 0.0, 1.0)
  expect frame.from_unit(0.5) == 0.0
}
