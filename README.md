# quadrature
Builds a few nodes and weights that reproduce the moments of a large sample or a density, so that a handful of runs of a costly model give nearly the same average as a million.

Add it with `stet add DIR local/quadrature`, where DIR is this folder.

```stet
import local/quadrature { Options }

fn main() {
  sample = List.filled_by(1_000_000, k => F64(k).sqrt() / 1000.0)
  rule = quadrature.from_sample(sample, 5)
  Console.print("{rule.nodes.size} nodes, degree {rule.degree}, {rule.outcome.name}")
  Console.print(rule.mean(x => x.exp()).to_fixed(4))

  normal = quadrature.from_density(x => (-x * x / 2.0).exp(), -F64.infinity(), F64.infinity(), 3)
  even = quadrature.from_density(_ => 1.0, 0.0, 1.0, 4, Options { ends: :both })
  grid = quadrature.sparse_grid([rule, even] + List.filled(8, normal), 5)
  Console.print("{grid.points.size} points: {grid.mean(x => x[1] * x[2].powi(4)).to_fixed(4)}")
}
```
```text
5 nodes, degree 9, as_requested
2.0000
222 points: 1.5000
```
demo/main.stet is a longer example.

| Call | What it returns |
|-|-|
| `from_sample(values, count)` | The Gaussian rule of `count` nodes for a sample |
| `from_weighted_sample(values, weights, count)` | The same, with a weight for each value |
| `from_density(density, low, high, count)` | The same for a function, whose integral needn't be 1. `low` and `high` may be infinite |
| `sparse_grid(rules, degree)` | A grid for independent inputs that's right up to that total degree. Give each rule `degree / 2 + 1` nodes, or one more if it has fixed ends |
| `rule.mean(model)`, `grid.mean(model)` | The model's average. To run it some other way, use `rule.nodes` or `grid.points`, and their `weights` |
| `rule.integral(model)` | The average times `rule.total_weight` |

Bad input fails with a `Problem`. The first three calls also take `Options`:

| Option | Default | Meaning |
|-|-|-|
| `ends` | `:neither` | `:low`, `:high` or `:both` makes those ends of the range nodes. Each costs one degree |
| `tolerance` | `1e-9` | How closely the moments have to match |
| `breaks` | `[]` | Places where a density is infinite or has a very narrow peak. Jumps and kinks are found without help |
| `max_splits` | `100_000` | How often a density's range may be subdivided, at about 100 evaluations each |

## What you get
A rule of n nodes has degree 2n − 1, and its weights add up to 1. **Look at `rule.outcome`,** since you may get less than you asked for:

| Outcome | Meaning |
|-|-|
| `:as_requested` | All the nodes, at their full degree |
| `:whole_sample` | The sample has no more distinct values than `count`, so they're the nodes and every average is exact |
| `:limited_by_rounding` | Rounding broke each larger rule. This is the largest that passed |
| `:limited_by_density` | The density's higher moments are infinite, or couldn't be computed to the tolerance |

A rule is *verified* to `rule.degree`: for each degree up to that, its averages of a power of the distance from the median, and of the Chebyshev polynomial on the data's range, match the data's to the tolerance. Its running total of weight also has to cross the data's at every node. For data far from 0, such as timestamps, the rounding of the nodes is forgiven too, up to a millionth of the range.

- A Gaussian rule suits a smooth model. Nodes are placed to about 1e-15 of the data's range, so remove fill values such as 1e36 first.
- A density is only known where it's evaluated. A peak that's narrower than about a thousandth of a finite range, or a hundredth of its distance from 0 in an infinite one, can be missed unless you put a break at it. So can one that's 10^12 times farther out than any other weight. Even a break doesn't show a peak that's only a few F64s wide.
- A density is integrated as its formula computes it, so write large powers with logarithms, and `1 - exp(-x)` with `expm1`. A formula that overflows to 0 on the way to infinity is usually noticed, and gets a limited rule or `:not_integrable`. Short of a finite end or a break, that 0 is believed, so use infinity and not a huge number.
- Some of a grid's weights may be negative.
- A million values take about 0.1 s for 10 nodes, and the time grows with values × nodes. It also grows with the square of the nodes, or their cube if rounding breaks many sizes, so a thousand nodes can take a minute.

## What's proved
The proofs about `from_density` cover any density: proved.stet passes it one that may return any number, change its answer or fail. No proof rules out a panic, or a call that never ends.

**Every one-dimensional rule**
- It has no more nodes than you asked for, or than the sample has distinct values.
- With n nodes, its degree is 2n − 1, less one for each fixed end unless it's a whole sample. The only exception is a limited rule of the fewest nodes possible, which may have degree 0.
- If it's labeled `:as_requested`, it has all of its nodes. If it's labeled as limited, its degree is lower than you asked for. A sample's rule is never `:limited_by_density`, and a density's is never `:whole_sample`.
- `rule.low` and `rule.high` are the density's own ends, or the least and greatest of the sample's values that have weight.
- A sample with no more distinct values than `count` gets a `:whole_sample` rule, and the nodes of such a rule are exactly the values that have weight.

The last two let a value be left out if its weight is under 1e-290 of the heaviest, since its share may underflow.

**Every grid**
- Each point has one finite coordinate for each input, within that input's range, and no point is listed twice.
- It's refused if there are no rules, the degree is negative, or a rule that isn't a whole sample is short of the degree. It's never refused otherwise.

**Input that makes no sense never gets a rule.** That's:
- too small a count, or a tolerance that isn't between 0 and 1
- a sample with a value that isn't finite, a weight that's negative, missing or not finite, or no weight at all
- for a density, a `low` that isn't below `high`, a fixed end that's infinite, a break that's NaN, or a count above `max_splits`

Any other sample gets a rule or fails with `:nothing_verified`, and any other request for a density gets as far as integrating it.

## What's checked on every call
For any rule but a whole sample, it's proved that the very nodes and weights that you get have passed these checks:
- The nodes are finite and strictly increase within `rule.low` and `rule.high`, each has a finite, positive weight, and a fixed end is exactly a node. For a whole sample, that's proved outright.
- The rule is verified at each degree up to the one that it reports. That's against your sample at your tolerance, or against the density's integrated moments at half of it.

It's also proved that no larger rule, up to the count that you asked for, would have passed the same checks in that call.

## What's only tested
All of the arithmetic is, against textbook rules, closed forms and exact sums:
- Each value's share of a sample's weight, and so a whole sample's weights.
- The moments that verification compares, how much error it allows, and its comparison of running totals.
- Building the rules that are checked, and so that ordinary data gets the rule that was asked for.
- That asking for fewer nodes wouldn't get you a larger rule than a limited one. Each count integrates a density differently, so there it might, at a tolerance near rounding or when `max_splits` is barely enough.
- That a density is integrated accurately, is only evaluated within its range, and is refused if it's seen to be negative or infinite. Sound formulas break down within about 1e-10 of an end, a break or 0. So such a value may be ignored there, but only if the weight that's seen as close is under about 1e-8 of the whole, or under your tolerance. The rise of a pole isn't seen where its formula is bad all the way in.
- That a grid reaches its degree. That follows from its one-dimensional rules, and isn't checked again at run time. Its negative weights cost digits as the inputs grow: 40 inputs at degree 7 are tested to about 3e-9.
