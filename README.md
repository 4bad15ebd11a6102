# quadrature
Running a costly model on a million inputs is wasteful when a handful of well-chosen ones gives nearly the same average. This package chooses them. You give it a sample or a density, and it returns a *rule*, which has a few inputs, called *nodes*, and a weight for each.

## Getting started
Add the package with `stet add DIR local/quadrature`, where DIR is this folder. Put this in src/main.stet, and run it with `stet run`.

```stet
import local/quadrature

fn model(x: F64) -> F64 { x.exp() }

fn main() {
  sample = List.filled_by(1_000_000, k => F64(k).sqrt() / 1000.0)
  Console.print("1000000 runs: {(sample.sum(model) / 1e6).to_fixed(4)}")

  rule = quadrature.from_sample(sample, 5)
  Console.print("{rule.nodes.size} runs: {rule.mean(model).to_fixed(4)}")
  Console.print("degree {rule.degree}, {rule.outcome.name}")
}
```
```text
1000000 runs: 2.0000
5 runs: 2.0000
degree 9, as_requested
```

The rule's *degree* says that it averages polynomials up to that degree as your data does, so it suits a smooth model. A rule of n nodes normally has degree 2n − 1. You may get less than you asked for, so **look at `rule.outcome`.**

| Outcome | Meaning |
|-|-|
| `:as_requested` | You got all of the nodes, at their full degree. |
| `:whole_sample` | The sample has no more distinct values than you asked for, so they're the nodes and every average is exact. |
| `:limited_by_rounding` | Rounding broke each larger rule, and this is the largest that passed. |
| `:limited_by_density` | The density's higher *moments*, its averages of powers, are infinite or couldn't be computed to the tolerance. |

## Calls and options
| Call | What it returns |
|-|-|
| `from_sample(values, count)` | The Gaussian rule of `count` nodes for a sample |
| `from_weighted_sample(values, weights, count)` | The same, with a weight for each value |
| `from_density(density, low, high, count)` | The same for a function, whose integral needn't be 1 and whose range may be infinite |
| `convert(rule, scale, shift)` | The rule for scale × x + shift |
| `sparse_grid(rules, degree)` | A grid of points for several independent inputs |
| `rule.mean(model)`, `grid.mean(model)` | The model's average |
| `rule.integral(model)` | The average times `rule.total_weight`, which is the sum of the sample's weights or the density's integral |

To run your model some other way, use `rule.nodes` or `grid.points`, and their `weights`, which add up to 1. A call that's refused fails with a [`Problem`](#problems). The first three calls also take `Options`.

| Option | Default | Meaning |
|-|-|-|
| `ends` | `:neither` | `:low`, `:high` or `:both` makes those ends of the range nodes. Each costs one degree. No other node can be fixed. |
| `tolerance` | `1e-9` | The rule's moments have to match the data's this closely. |
| `cuts` | `[]` | Your *model* jumps or kinks at these places. |
| `breaks` | `[]` | Your *density* is infinite or has a very narrow peak at these places. Its jumps and kinks are found without help. |
| `max_splits` | `100_000` | A density's range may be subdivided this often, at about 100 evaluations each. |

### A model with thresholds
More nodes barely help a model that jumps or kinks, so give those places as `cuts`. They divide the range into *bands*, which share your count of nodes. Each band gets a rule for its own data, so a rare band is as accurate as a common one, and the model may be a different polynomial in each. A break can't do that, since it only helps to integrate the density.

```stet
import local/quadrature { Options }

// A turbine starts at 3 m/s, reaches full power at 12 and shuts down above 25.
fn power(speed: F64) -> F64 {
  if speed < 3.0 or speed > 25.0 { 0.0 } else { min((speed.powi(3) - 27.0) / 1701.0, 1.0) }
}

fn wind(speed: F64) -> F64 { speed * (-(speed / 8.0).powi(2)).exp() }

fn main() {
  uncut = quadrature.from_density(wind, 0.0, F64.infinity(), 8)
  cut = quadrature.from_density(wind, 0.0, F64.infinity(), 8, Options { cuts: [3.0, 12.0, 25.0] })
  Console.print("uncut {uncut.mean(power).to_fixed(8)}, cut {cut.mean(power).to_fixed(8)}")
  for band in cut.bands {
    Console.print("{band.low} to {band.high}: {band.share.to_fixed(5)}, {band.count} nodes")
  }
}
```
```text
uncut 0.29199864, cut 0.30053082
0 to 3: 0.13118, 2 nodes
3 to 12: 0.76342, 2 nodes
12 to 25: 0.10534, 2 nodes
25 to Infinity: 0.00006, 2 nodes
```

### Several inputs
A grid is right for polynomials up to the total degree that you ask for. Give each input's rule `degree / 2 + 1` nodes, or one more if it has fixed ends. Some of a grid's weights may be negative. demo/main.stet is a longer example.

```stet
import local/quadrature { Options }

fn main() {
  even = quadrature.from_density(_ => 1.0, 0.0, 1.0, 4, Options { ends: :both })
  normal = quadrature.from_density(x => (-x * x / 2.0).exp(), -F64.infinity(), F64.infinity(), 3)
  grid = quadrature.sparse_grid([even] + List.filled(9, normal), 5)
  Console.print("{grid.points.size} points: {grid.mean(x => x[0] * x[1].powi(4)).to_fixed(4)}")
}
```
```text
221 points: 1.5000
```

### Other units
`convert` puts any rule in other units, without its data. It converts the nodes, the range and the bands' edges, and keeps the weights, degrees and outcomes. The result can go into a grid, or be converted again.

```stet
import local/quadrature

fn main() {
  celsius = quadrature.from_sample([0.0, 10.0, 10.0, 30.0], 5)
  fahrenheit = quadrature.convert(celsius, 1.8, 32.0)
  Console.print("{fahrenheit.nodes} with {fahrenheit.weights}")
}
```
```text
[32, 50, 86] with [0.25, 0.5, 0.25]
```

## What's proved and what's only tested
The proofs are about a rule's shape, its labels and what's refused, for any sample or density. **That its averages are right isn't proved.** Its moments are checked on every call that builds it, by arithmetic that's only tested. No proof rules out a panic, or a call that never ends.

### Proved
- A rule never has more nodes than you asked for, or than the sample has distinct values. They're dealt to its bands as [the fine print](#cuts-and-bands) says.
- A rule labeled `:as_requested` has all of its nodes. Each band's degree follows from its nodes and fixed ends, except that a limited band of the fewest nodes may have degree 0. A limited band's degree is lower than was asked of it.
- A rule's range is the density's own, or runs from the least to the greatest value that has weight. No cut lies inside a band. Each of a sample's nodes shares its band with such a value, and each such value shares its band with a node.
- A sample with no more distinct values than `count` gets those that have weight as its nodes, in strictly increasing order and with positive weights. Here and above, a value may be left out if its weight is under 1e-290 of the heaviest.
- A converted rule's nodes and finite edges are exactly `scale * x + shift` of the original's, as F64s compute that. Its weights, degrees, outcomes, tolerance and total weight are unchanged.
- A grid's points are distinct, finite and within their inputs' ranges. A grid is refused just when there are no rules, the degree is negative, or a rule that isn't a whole sample is short of it.
- Senseless input never gets a rule. That covers too few nodes for the ends or the bands, too many for `max_splits`, a sample with no weight, a fixed end that's infinite, and a bad value, weight, range, tolerance, cut, break, scale or shift. Any other sample can only fail with `:nothing_verified`.

### Checked on every call
Unless a band is a sample's own values, it's proved that the nodes and weights that are built for it have passed these checks, and that no larger rule that the call tried did.
- The nodes are finite and strictly increase within their band, the weights are finite and positive, and a fixed end is exactly a node. No other node of a density is on a cut.
- The band is [verified](#verification) up to the degree that it reports.

A converted rule's nodes are checked to be finite, to strictly increase, and not to be rounded onto a cut beside them inside the range. Its moments aren't verified again, and a grid's never are.

### Only tested
All of the arithmetic is only tested, against textbook rules, closed forms and exact sums. So only tests show that:
- Verification compares the right moments and running totals, and allows the right error.
- Ordinary data gets the rule that was asked for, even beside a huge value.
- Each value and each band gets its share of the weight, and a band's edges are the nearest cuts.
- A density is integrated accurately, is only evaluated within its range, is refused if it's seen to be negative or infinite, and has a node in each band that has weight.
- A conversion is refused if rounding would make a degree untrue, or put a node on a cut at an end of the range, and an ordinary one isn't.
- A grid has the points and weights to reach its degree, and `mean` and `integral` add up correctly.

## Problems
A position counts from 0, in the list that you passed.

| Call | Problem | Meaning |
|-|-|-|
| Sample or density | `:too_few_nodes` | `count` is below 1, or below 2 with both ends fixed. |
| | `:too_few_for_bands(needed)` | `count` is below the number of bands that have weight. |
| | `:bad_tolerance` | The tolerance isn't above 0 and below 1. |
| | `:bad_cut(position)` | That cut is NaN. |
| | `:no_weight` | No value has weight, or the density is 0 wherever it was evaluated. |
| | `:nothing_verified` | Not even a band's smallest rule passed at degree 0. |
| Sample | `:sizes_differ` | There isn't one weight for each value. |
| | `:bad_value(position)` | That value isn't finite. |
| | `:bad_weight(position)` | That weight is negative or isn't finite. |
| Density | `:too_many_nodes` | `count` is above `max_splits`. |
| | `:bad_range` | `low` isn't below `high`. |
| | `:infinite_end` | A fixed end is infinite. |
| | `:bad_break(position)` | That break is NaN. |
| | `:bad_density(x)` | The density is negative, infinite or NaN at x. If x is a pole, give it as a break. |
| | `:not_integrable` | The integral of the density, or of one band, is infinite or didn't settle to the tolerance within `max_splits`. |
| | `:empty_end` | A fixed end's band has no weight. |
| `convert` | `:bad_scale`, `:bad_shift` | That number isn't finite. |
| | `:overflow` | A node or a finite edge would be too large for an F64. |
| | `:nodes_collide` | Rounding or a scale of 0 would put a node on another, on a cut or on a density's end. |
| | `:too_coarse` | Rounding could move a band's nodes too far for its degree, as when a band that's a millisecond wide becomes timestamps. |
| `sparse_grid` | `:no_inputs` | There are no rules. |
| | `:bad_degree` | The degree is negative. |
| | `:rule_too_small(position)` | That rule is short of the grid's degree, and isn't a whole sample. |

## Fine print
NOTES.md has the rarer rules.

### Known limits
**These are wrong with no warning.**
- A far, narrow peak can be missed, such as a second standard normal at 100,000. Put a break at it.
- Weight that's 10^12 times farther out than any other is past the search toward infinity, and is lost. Put a break there too.
- A huge shift of a long finite range can round its nodes badly, as when (1 + x)^−12 from 0 to 1e9 is shifted by 1e15. Use an infinite range, and that shift is refused.

**These are refused, though they make sense.**
- An exact conversion of one timestamp node, such as halving it, can get `:too_coarse`. Convert the data, and then build the rule.
- Converting a value that's a rounding error from a cut, such as `3.0 * 0.1` beside 0.3, can get `:nodes_collide`. Convert the data and the cuts first.
- A cut that's a rounding error from a pole or an end can get `:bad_density`, `:not_integrable` or degree 0. Use the very same number for both.
- A cut where the formula underflows, such as 0.03 for x^200 (1 − x)^200, can get `:not_integrable`. Drop the cut, or rescale the formula, as in (4x (1 − x))^200.
- 1 / √(a² − x²) gets `:not_integrable` at about half of all widths. Write it as 1 / √((a − x)(a + x)).
- A steep pole away from 0 can get `:not_integrable`. Build the rule with the pole at 0 and `convert` it, or loosen the tolerance.
- `sin` in a slow tail, as in (sin(x) / x)⁴, turns NaN far out and gets `:bad_density`. Use `sin_full_range`.

**These get less than you asked for, or are slow.**
- A band that's constant but for rounding, such as one of 0.3 and 0.1 + 0.2, can give the rule degree 0. Round the values first.
- A fixed end can cost nodes beside a huge value, or in a wide lognormal. Leave that end free if you can.
- A grid of a large whole sample at its own degree is slow, and takes minutes for 2,000 values. Ask for a lower degree.

### Verification
- At each degree, a rule's averages of a power of the distance from the median, and of the Chebyshev polynomial on the range, have to match the data's to the tolerance. Half of a density's tolerance goes to integrating it. The rule's running total of weight also has to cross the data's at every node.
- For data far from 0, such as timestamps, the nodes' rounding is forgiven too, up to a millionth of the range. Data whose F64s are coarser than that gets a limited rule, so subtract its offset first.
- A limited rule is the largest that passed in this call. Each count integrates a density differently, so a smaller count may give a larger rule, at a tolerance near rounding or when `max_splits` is barely enough.
- A huge value, such as a fill value of 1e36, takes a node and leaves the others among the rest of your data. But with a single node, or more distinct huge values than get nodes, a node may be far from all of your data, as the Gaussian rule's is. It's then only right to 1e-15 of the range.

### Densities
- A density is only known where it's evaluated. A peak needs a break if it's narrower than about a thousandth of a finite range, or a hundredth of its distance from 0 in an infinite one. That holds in any units, down to 1e-30 from 0.
- A density is integrated as its formula computes it, so write large powers with logarithms, and `1 - exp(-x)` with `expm1`. A formula may break down within about 1e-9 of an end, a break, a cut or 0, if it has almost no weight there.
- A formula that overflows to 0 on the way to infinity is usually noticed, and gets a limited rule or `:not_integrable`. Short of a finite end or a break, that 0 is believed, so use infinity and not a huge number.

### Cuts and bands
- Cuts and breaks may come in any order and may repeat, and those outside the range are ignored. A band with no weight is left out.
- A sample's values that are exactly on a cut are a band of their own, so your model may use `<` or `<=`.
- Each band gets one node. Each further node goes to the band whose degree is lowest so far, or the leftmost on a tie. A band with a node for each distinct value is *whole*, and takes no more.
- Fixed ends are the whole range's, and each costs only its own band a degree. If a density's is on a cut, your model should treat it as part of the band beside it.
- `rule.bands` lists each band's `low`, `high`, `share`, `count`, `degree` and `outcome`, in order. `rule.degree` is the lowest of those that aren't whole, and if all are, the rule is a `:whole_sample`.
- A limited band doesn't pass on its unused nodes. The rule is then limited too, by the density if any band is.
- A grid is right within each combination of its inputs' bands, and each band needs the nodes that an uncut rule would. So cutting one input once about doubles the points.

### Conversions
- The total weight doesn't change, even for a density. If you want the integral over the new range, multiply by the size of the scale.
- A negative scale turns the rule around. The nodes and bands still increase, so a fixed low end becomes a fixed high end.
- Convert your model's thresholds as `scale * cut + shift`, so that values that were on a cut are still exactly on it.
- A conversion never merges nodes or lowers a degree, and fails instead.

### Size and speed
- A million values take under 0.2 s for 10 nodes, and the time grows with values × nodes. It also grows with the square of the nodes, or their cube if rounding breaks many sizes, so a thousand nodes can take a minute.
- A cut density takes some 20,000 evaluations for an easy band, or 30,000 for one that starts at 0.
- Rounding doesn't build up with a sample's size. A million values are tested at a tolerance of 1e-12, and sixty million at the usual one.
- A grid's negative weights cost digits as the inputs grow, whatever the tolerance. Forty inputs at degree 7 are tested to about 3e-9.
