# Notes

## Open questions about the spec
None.

## Rules that must always hold
1. My model is never run outside my data's range, or twice at one value: a rule's nodes strictly increase within that range, and a grid's points are distinct and within their inputs' ranges.
2. Every weight of a one-dimensional rule is positive.
3. I never get more nodes than I asked for, or than my sample has distinct values.
4. The degree that I'm told is true: up to it, the rule or grid averages a model as my data does, even if it's a different polynomial in each band.
5. If I get fewer nodes than I asked for, the rule says why, and each band's is the largest that passed verification.
6. An endpoint that I fix is a node, exactly.
7. Input that makes no sense is refused, and never turned into a rule.
8. No node strays from its band, and no band with weight goes without one. A node is only on a cut if it's a fixed end, or stands for the sample's values that are.
9. A rule that's labeled as requested has my data's weight where my data has it, whatever the units.
10. I'm only refused, or given fewer nodes, for rounding that really breaks the rule.

## Other rules
Those that start in bold were decided by the owner.

### Samples and degrees
- **If even the smallest rule misses its degree, it's returned with degree 0 and labeled,** as for a Cauchy density, which has no mean.
- A value whose weight is 0, or too small a share of the total for an F64, isn't part of the sample or of its range.
- `total_weight` is infinite if a sample's weights add up to more than an F64 holds. The rule is unharmed.
- Beside a huge value, data that's within 1e-10 of the nodes' span has its nodes built again from itself alone, and if rounding prevents that, the rule is limited. That's only done where those nodes have just that data's weight, and the other data has pulled them less than 1e-12 of the span.

### Densities
- A density may be infinite at its *edges*, which are its ends, 0, its breaks and the cuts.
- Within about 1e-9 of an edge, it's probed at each halving of the distance, down to 1e-300 or to 4e-15 of the edge's size, so even a break doesn't show a peak that's a few F64s wide. A detail there is found if it's as wide as its distance, and 4 times higher or lower than the trend. Down to 1e-31 from 0, one that's a hundredth of its distance from 0 wide only has to be a millionth off the trend, or 100 times the trend where the formula's own rounding is that large.
- Such a probe that's negative or not finite only fails the call if the weight that close is over 1e-8 of its band's, and over the tolerance. That weight is the distance times the density just outside the probes, plus what closer probes find that's right on the trend or 4 times its size. So a pole whose formula breaks down all the way in is forgiven.
- **A pole that's almost 1 / x needn't be refused.** Its weight within 1e-300 of 0 is guessed. So at a tolerance of 0.01, −1 / (x ln x) gets a rule, though its integral is infinite.
- **The search toward infinity also ends at a NaN that follows a 0.** Any other bad value on the way fails the call, so Planck's law by wavelength is refused unless it's written with `expm1`. A density that drops to 0 is taken to go on unseen if it had faded to 1e-30 of its peak or was underflowing, or if it drops in mid-slope and later turns NaN. A moment that depends on that tail is unknown. A break at the drop makes it a true cutoff, but a cut beyond the last weight doesn't, and doesn't stop the search.

### Bands
- A band's edges are the nearest cuts, or the range's ends. The values on a cut have that cut as both edges, and a cut at a density's own end makes no band.
- A whole band or sample of n values reports degree 2n − 1, even with fixed ends, though it's exact for any.
- A count that's too small for two or more bands gets `:too_few_for_bands`, even if it's 0 or less. With one band it gets `:too_few_nodes`.
- Each of a density's bands is integrated as a range of its own, with all of `max_splits`.
- **One band that can't be weighed fails the whole call,** since not even degree 0 would be true there. So a band where a formula is mostly rounding, far out in a tail or very close to a pole, can be refused where the uncut density gets a rule.
- **A density is refused if it has weight between two cuts that have no F64 between them,** such as 0.3 and 0.1 + 0.2. That band's node would have to lie on a cut, so the call fails with `:nothing_verified`.
- A density's band counts as having no weight if its share is under 2e-308, where an F64 starts to lose digits. A band whose nodes' weights would underflow is limited by rounding.

### Grids and models
- A grid has a part for each combination of its inputs' bands. Each part is the full product of those bands' rules when that takes no more points than the sparse one. At degree 0 or 1 it's one point, at their means, even if they have fixed ends.
- **A band whose smaller rules are broken by rounding is used whole,** at any degree. So each input that's constant but for rounding, such as [0.3, 0.1 + 0.2], doubles the points.
- A fixed end that's far beyond its band's weight is left out of the grid's smaller rules, where its rounding would spoil the degree. That band's largest rule in the grid still has it.
- `mean` and `integral` run the model once at each node or point, in order. Its first failure reaches the caller, and it isn't run again.

### Conversions
- Two cuts with no weight between them may meet, and a sample's node may meet an end. An infinite end stays infinite.
- Before `:too_coarse`, a node may be off by a millionth of the distance from its band's median to its farthest data, or of the nodes' span in an infinite band, plus what the tolerance allows at worst. The rounding of the build and of every conversion since counts toward that. A whole band, or one of degree 0, has no such limit.
- Rounding that was forgiven far from 0 stays forgiven when the rule is shifted back.
