# quadrature
Builds a few nodes and weights that reproduce the moments of a large sample or a density, so that a handful of runs of a costly model give nearly the same average as a million.

Add it with `stet add DIR local/quadrature`, where DIR is this folder.

```stet
import local/quadrature { Options }

fn main() {
  sample = List.filled_by(1_000_000, k => F64(k).sqrt() / 1000.0)
  rule = quadrature.from_sample(sample, 5)
  Console.print("{rule.nodes.size} nodes, degree {rule.degree}, {rule.outcome.name}")
  Console.print(rule.mean(x => x.exp()).to_fixed(4))

  normal = quadrature.from_density(x => (-x * x / 2.0).exp(), -F64.infinity(), F64.infinity(), 3)
  even = quadrature.from_density(_ => 1.0, 0.0, 1.0, 4, Options { ends: :both })
  grid = quadrature.sparse_grid([rule, even] + List.filled(8, normal), 5)
  Console.print("{grid.points.size} points: {grid.mean(x => x[1] * x[2].powi(4)).to_fixed(4)}")
}
```
```text
5 nodes, degree 9, as_requested
2.0000
222 points: 1.5000
```
demo/main.stet is a longer example.

| Call | What it returns |
|-|-|
| `from_sample(values, count)` | The Gaussian rule of `count` nodes for a sample |
| `from_weighted_sample(values, weights, count)` | The same, with a weight for each value |
| `from_density(density, low, high, count)` | The same for a function, whose integral needn't be 1. `low` and `high` may be infinite |
| `convert(rule, scale, shift)` | The rule for scale × x + shift, without the data |
| `sparse_grid(rules, degree)` | A grid for independent inputs that's right up to that total degree. Give each rule `degree / 2 + 1` nodes, or one more if it has fixed ends |
| `rule.mean(model)`, `grid.mean(model)` | The model's average. To run it some other way, use `rule.nodes` or `grid.points`, and their `weights` |
| `rule.integral(model)` | The average times `rule.total_weight` |

Bad input fails with a `Problem`. The first three calls also take `Options`:

| Option | Default | Meaning |
|-|-|-|
| `ends` | `:neither` | `:low`, `:high` or `:both` makes those ends of the range nodes. Each costs one degree |
| `tolerance` | `1e-9` | How closely the moments have to match |
| `cuts` | `[]` | Places where your *model* jumps or kinks. See below |
| `breaks` | `[]` | Places where a *density* is infinite or has a very narrow peak. Its jumps and kinks are found without help |
| `max_splits` | `100_000` | How often a density's range, or each of its bands, may be subdivided, at about 100 evaluations each |

## What you get
An uncut rule of n nodes has degree 2n − 1, and its weights add up to 1. **Look at `rule.outcome`,** since you may get less than you asked for:

| Outcome | Meaning |
|-|-|
| `:as_requested` | All the nodes, at their full degree |
| `:whole_sample` | The sample has no more distinct values than `count`, so they're the nodes and every average is exact |
| `:limited_by_rounding` | Rounding broke each larger rule. This is the largest that passed |
| `:limited_by_density` | The density's higher moments are infinite, or couldn't be computed to the tolerance |

A rule is *verified* to `rule.degree`: for each degree up to that, its averages of a power of the distance from the median, and of the Chebyshev polynomial on the data's range, match the data's to the tolerance. Its running total of weight also has to cross the data's at every node. For data far from 0, such as timestamps, the rounding of the nodes is forgiven too, up to a millionth of the range, wherever in it the weight lies.

- A Gaussian rule suits a model that's smooth between your cuts.
- A huge value, such as a fill value of 1e36, takes a node and leaves the others where the rest of your data is. Nodes are first placed to about 1e-15 of their span. Data that's within 1e-10 of that span then has its nodes built again from itself alone, and if rounding prevents that, the rule is limited. That's only done where those nodes have just that data's weight, and the other data has pulled them less than 1e-12 of the span. So with a single node, or with more distinct huge values than get nodes, a node may still be far from all of your data, as the Gaussian rule's is. It's then only right to 1e-15 of the range.
- A density is only known where it's evaluated. A peak that's narrower than about a thousandth of a finite range, or a hundredth of its distance from 0 in an infinite one, can be missed unless you put a break at it. That holds in any units, down to 1e-30 from 0. Closer than that, a peak may have to be as wide as its distance from 0, and 4 times as high as what's around it. One that's 10^12 times farther out than any other weight can be missed too. Even a break doesn't show a peak that's only a few F64s wide.
- A density is integrated as its formula computes it, so write large powers with logarithms, and `1 - exp(-x)` with `expm1`. A formula that overflows to 0 on the way to infinity is usually noticed, and gets a limited rule or `:not_integrable`. Short of a finite end or a break, that 0 is believed, so use infinity and not a huge number.
- Some of a grid's weights may be negative.
- Rounding doesn't build up with a sample's size: a million values are tested at a tolerance of 1e-12, and sixty million at the usual one.
- A million values take under 0.2 s for 10 nodes, and the time grows with values × nodes. It also grows with the square of the nodes, or their cube if rounding breaks many sizes, so a thousand nodes can take a minute.

## A model with thresholds
More nodes barely help a model that jumps or kinks. Give those places as `cuts`, for a sample or a density. They divide the range into *bands*, and each band gets the Gaussian rule of its own data, verified against its own weight. So a rare band is as accurate as a common one, and the rule is right for a model that's a different polynomial of its degree in each.

```stet
import local/quadrature { Options }

// A turbine starts at 3 m/s, reaches full power at 12 and shuts down above 25.
fn power(speed: F64) -> F64 {
  if speed < 3.0 or speed > 25.0 { 0.0 } else { min((speed.powi(3) - 27.0) / 1701.0, 1.0) }
}

fn wind(speed: F64) -> F64 { speed * (-(speed / 8.0).powi(2)).exp() }

fn main() {
  uncut = quadrature.from_density(wind, 0.0, F64.infinity(), 8)
  cut = quadrature.from_density(wind, 0.0, F64.infinity(), 8, Options { cuts: [3.0, 12.0, 25.0] })
  Console.print("uncut {uncut.mean(power).to_fixed(8)}, cut {cut.mean(power).to_fixed(8)}")
  for band in cut.bands {
    Console.print("{band.low} to {band.high}: {band.share.to_fixed(5)}, {band.count} nodes")
  }
}
```
```text
uncut 0.29199864, cut 0.30053082
0 to 3: 0.13118, 2 nodes
3 to 12: 0.76342, 2 nodes
12 to 25: 0.10534, 2 nodes
25 to Infinity: 0.00006, 2 nodes
```

**Cuts or breaks?** A cut describes your model, and changes the nodes. A break describes your density, and only helps to integrate it, so a break at a model's threshold does nothing for the model. A density may be infinite at a cut without a break there.

- **Bands.** Cuts may come in any order and may repeat. Those outside the range are ignored, and a NaN fails with `:bad_cut(position)`. A sample's values that are exactly on a cut are a band of their own, so your model may use `<` or `<=`. A band with no weight is left out.
- **Nodes.** `count` is still the total. Each band gets one node, or the call fails with `:too_few_for_bands(needed)`. Each further node goes to the band whose degree is lowest so far, or the leftmost on a tie. A band with a node for each distinct value is *whole*, and takes no more.
- **Fixed ends** are still the whole range's, and each costs only its own band a degree. One whose band has no weight fails with `:empty_end`. A fixed end is the only node of a density that can be on a cut, and your model should then treat it as part of the band beside it.
- **`rule.bands`** lists them in order. Each has its edges `low` and `high`, its `share` of the weight, its `count` of nodes, its `degree` and its `outcome`. `rule.degree` is the lowest of those that aren't whole, and if all are, the rule is a `:whole_sample`.
- **A limited band** keeps its largest rule that passed, and doesn't pass on its unused nodes. The rule is then labeled as limited too, by the density if any band is. If not even a band's weight can be computed to the tolerance, as in a tail whose formula is mostly rounding, the call fails.
- **A density is integrated twice in each band,** first to see which have weight. That's some 20,000 evaluations for an easy band, or 30,000 for one that starts at 0.
- **A grid keeps the cuts, at a cost.** It's right for a model that's a polynomial of its degree within each combination of its inputs' bands, and has a sparse grid for each combination. So its size is multiplied by each input's number of bands: ten normal inputs at degree 5 take 221 points, about twice that with one of them cut once, and about a thousand times that with all ten. Each band needs the nodes that an uncut rule would.

## Other units
`convert` returns the rule for scale × x + shift, from any rule, cut or uncut. Each node is converted and keeps its weight, and the range and the bands' edges are converted too. The shares, degrees, outcomes and tolerance carry over. The result can go into a grid, or be converted again.

```stet
import local/quadrature

fn main() {
  celsius = quadrature.from_sample([0.0, 10.0, 10.0, 30.0], 5)
  fahrenheit = quadrature.convert(celsius, 1.8, 32.0)
  Console.print("{fahrenheit.nodes} with {fahrenheit.weights}, of {fahrenheit.total_weight}")

  even = quadrature.from_density(_ => 1.0, 0.0, 1.0, 3)
  wide = quadrature.convert(even, 4.0, 2.0)
  Console.print("{wide.low} to {wide.high}: {wide.integral(x => x).to_fixed(4)}")
}
```
```text
[32, 50, 86] with [0.25, 0.5, 0.25], of 4
2 to 6: 4.0000
```

- **The total weight doesn't change,** even for a density, since it's the same data under new labels. So the integral above is 4, where a density of 1 from 2 to 6 would give 16. If you want that, multiply by the size of the scale.
- **A negative scale turns the rule around,** as in `convert(cost, -1.0, price)`. The nodes and bands are still in increasing order, so a fixed low end becomes a fixed high end.
- **Convert your model's thresholds** as `scale * cut + shift`. The rule's are rounded in the same way, so values that were on a cut are still exactly on it.

A conversion never merges nodes or lowers a degree. It fails instead:

| Problem | Meaning |
|-|-|
| `:bad_scale`, `:bad_shift` | That one isn't a finite number |
| `:overflow` | A node, or an edge or end that was finite, is too large for an F64 |
| `:nodes_collide` | Rounding or a scale of 0 would put a node on another, on a cut, or on a density's end |
| `:too_coarse` | Rounding would move a band's nodes by more than about a millionth of its width, and by more than the tolerance is sure to allow. Earlier conversions count toward that. So a day's seconds can become timestamps, but a band that's a millisecond wide can't, unless it's whole |

## What's proved
The proofs are about a rule's shape, its labels and what's refused. That its averages are right isn't proved: the next two sections say how that's checked and tested.

The proofs about `from_density` cover any density: proved.stet passes it one that may return any number, change its answer or fail. No proof rules out a panic, or a call that never ends.

**Every rule that's built from a sample or a density**
- It has no more nodes than you asked for, or than the sample has distinct values.
- Its nodes and weights are those of its bands, in order. Without cuts, it has one band.
- A band of n nodes reports degree 2n − 1, less one for each of its fixed ends unless it's whole. The only exception is a limited band of the fewest nodes possible, which may report degree 0. The rule's degree and outcome follow from its bands' as described above.
- The nodes are dealt to the bands as described above. A rule labeled `:as_requested` has all that you asked for. A band labeled as limited reports a lower degree than the nodes that it was dealt would give.
- A sample's rule is never `:limited_by_density`, and a density's is never `:whole_sample`.
- No cut lies inside a band. In a sample's rule, each node is in the same band as a value that has weight, and each such value is in the same band as a node.
- `rule.low` and `rule.high` are the density's own ends, or the least and greatest of the sample's values that have weight.
- A sample with no more distinct values than `count` gets a `:whole_sample` rule, and the nodes of such a rule are exactly the values that have weight.

The last three let a value be left out if its weight is under 1e-290 of the heaviest, since its share may underflow.

**A whole sample's rule, as it's built, cut or uncut.** Its nodes are finite and strictly increase within their bands' edges and the rule's range, each has a finite, positive weight, and a fixed end is exactly a node. That's proved outright, and doesn't rest on a check at run time. It also holds of a whole band beside others that aren't.

**Every converted rule**
- Its nodes are exactly `scale * x + shift` of the original's, as F64s compute that, each with the same weight. A negative scale reverses them and the bands, and swaps the fixed ends.
- Its finite ends and edges follow the same formula, and stay finite. Infinite ones stay infinite.
- Its degree, outcome, tolerance and total weight are the original's, and so are each band's share, count, degree and outcome.

**Every grid**
- Each point has one finite coordinate for each input, within that input's range, and no point is listed twice.
- It's refused if there are no rules, the degree is negative, or a rule that isn't a whole sample is short of the degree. It's never refused otherwise.

A grid's weights, and that it has the points that it needs, are only tested.

**These inputs never get a rule**
- too small a count for the fixed ends or the bands, a tolerance that isn't between 0 and 1, or a cut that's NaN
- a sample with a value that isn't finite, a weight that's negative, missing or not finite, or no weight at all
- for a density, a `low` that isn't below `high`, a fixed end that's infinite, a break that's NaN, or a count above `max_splits`
- a scale or a shift that isn't finite, and the problem says which

Other input isn't proved to get a rule, unless it's a whole sample. Any other sample can only fail with `:nothing_verified`, and any other conversion with `:overflow`, `:nodes_collide` or `:too_coarse`. Any other density gets past the checks in this list, but may be refused later.

## What's checked on every call
For any band that's built and isn't whole, it's proved that the very nodes and weights that you get have passed these checks:
- The nodes are finite and strictly increase within their band's edges and the rule's range, each has a finite, positive weight, and a fixed end is exactly a node. That they increase from each band to the next is checked for a density, and proved outright for a sample.
- No node of a density is on a cut, unless it's a fixed end.
- The band is verified at each degree up to the one that it reports. That's against its part of your sample at your tolerance, or against the density's integrated moments at half of it.

It's also proved that you get the largest rule that passed, of those that the call builds for that band: one of each size, up to the nodes that it was dealt. That doesn't mean that no larger rule exists.

A converted rule's nodes are checked to be finite and to strictly increase, and none may be rounded onto a cut beside it that's inside the range. It's proved that no conversion gets past those checks, and that its nodes are then within their bands and its range, with a fixed end exactly a node. Its moments aren't verified again.

## What's only tested
All of the arithmetic is only tested, against textbook rules, closed forms and exact sums. REVIEWS.md has the cases where it was found to go wrong.
- Each value's share of a sample's weight, and so a whole sample's weights.
- Each band's share of the weight, and that its edges are the nearest cuts.
- Which of a density's bands have weight, and so that none of those goes without a node.
- The moments that verification compares, how much error it allows, and its comparison of running totals.
- Building the rules that are checked, and so that ordinary data gets the rule that was asked for, and that the nodes beside a huge value are in the right places.
- The sums in `mean` and `integral`, for a rule or a grid.
- That asking for fewer nodes wouldn't get you a larger rule than a limited one. Each count integrates a density differently, so there it might, at a tolerance near rounding or when `max_splits` is barely enough.
- That a density is integrated accurately, is only evaluated within its range, and is refused if it's seen to be negative or infinite. Sound formulas break down within about 1e-9 of an end, a break, a cut or 0. So such a value may be ignored there, but only if the weight that's seen as close is under about 1e-8 of the whole (of its band's, with cuts), or under your tolerance. The rise of a pole isn't seen where its formula is bad all the way in.
- That a conversion is refused if its rounding would make a degree untrue, or would put a node on a cut at an end of the range, and that ordinary conversions aren't refused.
- That a grid reaches its degree in each combination of bands. That follows from its one-dimensional rules, and isn't checked again at run time. Its negative weights cost digits as the inputs grow: 40 inputs at degree 7 are tested to about 3e-9.
