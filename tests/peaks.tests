// Weight that's easy to miss, since it's in a very small part of the range.

import quadrature { from_density }
import ./checks { expect_exact }

const infinity = F64.infinity()

test "a mixture of picosecond and millisecond lifetimes keeps both" {
  rule = from_density(x => [1e-12, 1e-3].sum(life => (-x / life).exp() / life), 0.0, infinity, 3)
  expect rule.total_weight.is_near(2.0, 1e-9)
  expect_exact(rule, 3, k => (k + 1.0).gamma() * (1e-12.pow(k) + 1e-3.pow(k)) / 2.0)
}
