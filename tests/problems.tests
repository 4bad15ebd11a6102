// How a refusal reads.

import quadrature { Options, Problem, Rule, from_sample, from_weighted_sample }
import ./fixtures { one_to_twenty }

fn message_of(build: fn() -> Rule fails Problem) -> Text {
  _ = build() catch problem { return "{problem}" }
  panic("it wasn't refused")
}

test "a problem says what's wrong, with its position or the count that's needed" {
  expect message_of(() => from_weighted_sample([1.0, 2.0], [1.0], 2))
    == "there has to be one weight for each value"
  expect message_of(() => from_sample([1.0, 2.0, F64.infinity()], 2))
    == "value 2 isn't a finite number"
  expect message_of(() => from_sample(one_to_twenty, 2, Options { cuts: [5.0] }))
    == "3 nodes are needed, one for each band that has weight"
}
