# Notes

## Open questions about the spec
None.

## Rules that must always hold
1. My model is never run outside my data's range, or twice at one value: a rule's nodes strictly increase within that range, and a grid's points are distinct and within their inputs' ranges.
2. Every weight of a one-dimensional rule is positive.
3. I never get more nodes than I asked for, or than my sample has distinct values.
4. The degree that I'm told is true: up to it, the rule or grid averages a model as my data does, even if it's a different polynomial in each band.
5. If I get fewer nodes than I asked for, the rule says why, and each band's is the largest that passed verification.
6. An endpoint that I fix is a node, exactly.
7. Input that makes no sense is refused, and never turned into a rule.
8. No node strays from its band, and no band with weight goes without one. A node is only on a cut if it's a fixed end, or stands for the sample's values that are.
9. A rule that's labeled as requested has my data's weight where my data has it, whatever the units.
10. I'm only refused, or given fewer nodes, for rounding that really breaks the rule.

## Other rules
### Decided by the owner
- **Weights add up to 1,** since the spec speaks of averages. A rule also keeps the total, for those who want an integral.
- **Fixed endpoints are the range's own ends.** A caller can't fix a node anywhere else.
- **"Verified" means to one part in 10^9,** unless the caller chooses another tolerance.
- **If even the smallest rule fails, it's returned with degree 0 and labeled,** as for a Cauchy density, which has no mean. If not even its weights are right, the call fails.
- **"The largest rule that passed" is the largest in this call.** A density is integrated for the count that's asked for, so a smaller count may give a larger rule at a tolerance near rounding, or when `max_splits` is barely enough.
- **A 0 short of a finite end is believed,** since it can't be told from a real cutoff. So 1 / (1 + x²) from 0 to the largest F64, where x² overflows halfway, gets a mean of 226 and not 452, with no warning. Likewise (1 − exp(−x)) / x^1.5 rounds to 0 below 1e-16, which costs 7e-9 of its weight.
- **The search toward infinity ends 10^12 times farther out than the last weight,** or at a NaN that follows a 0, and weight beyond that is lost with no warning. Any other bad value on the way fails the call, so Planck's law by wavelength is refused unless it's written with `expm1`.
- **A pole that's almost 1 / x needn't be refused.** Its weight within 1e-300 of 0 is guessed. So at a tolerance of 0.01, −1 / (x ln x) gets a rule, though its integral is infinite.
- **A grid isn't checked against its rules' tolerance.** With 300 inputs at degree 5, the mean of a constant is off by about 3e-9.
- **An input that's constant but for rounding is used whole in a grid,** so each input such as [0.3, 0.1 + 0.2] doubles the points.
- **One band that can't be weighed fails the whole call,** since not even degree 0 would be true there. So a band where a formula is mostly rounding, far out in a tail or very close to a pole, can get `:not_integrable` or `:bad_density`, where the uncut density gets a rule.
- **A density is refused if it has weight between two cuts that have no F64 between them,** such as 0.3 and 0.1 + 0.2. That band's node would have to lie on a cut, so the call fails with `:nothing_verified`.
- **A conversion that rounding spoils is refused,** and doesn't give a smaller rule, since each node has to keep its weight and the degrees have to carry over. So a whole sample of 0.3 and 0.1 + 0.2 can't be shifted by 32, and a scale of 0 is refused for any rule of two or more nodes.

### The rest
- A value whose weight is 0, or too small a share of the total for an F64, isn't part of the sample or of its range.
- `total_weight` is infinite if a sample's weights add up to more than an F64 holds. The rule is unharmed.
- A whole sample of n values reports degree 2n − 1, though it's exact for any, and a grid accepts it at any degree.
- Data whose F64s are more than a millionth of its range apart gets a limited rule, unless its offset is subtracted first.
- A density may be infinite at its ends, at 0, at its breaks and at the cuts. Away from those, a value that's negative or not finite fails the call, except for a NaN that follows a 0 on the way to infinity, which ends the range.
- A density that drops to 0 on the way to infinity is taken to go on unseen if it had faded to 1e-30 of its peak or was underflowing, or if it drops in mid-slope and later turns NaN. A moment that depends on that tail is unknown, so the rule is limited or refused. A break at the drop makes it a true cutoff.
- A density whose own integral is infinite, or doesn't settle within `max_splits`, is refused. So is a `count` above `max_splits`.
- Within about 1e-9 of an end, a break, a cut or 0, a density is probed at each halving of the distance, down to 1e-300 or to 4e-15 of that place's size. A detail there is found if it's 4 times higher or lower than the trend.
- Down to 1e-31 from 0, those probes are also under a hundredth of their distance from 0 apart, and find any detail that's a millionth off the trend. But where the formula's own rounding is that large, a peak between two halvings has to be 100 times the trend.
- Such a probe that's negative or not finite fails the call if the weight that close is over 1e-8 of its band's, and over the tolerance. That weight is the distance times the density just outside the probes, plus what closer probes find that's right on the trend or 4 times its size. So a pole whose formula breaks down all the way in is forgiven.
- Breaks may come in any order, and those outside the range are ignored.
- A band's edges are the nearest cuts, or the range's ends. The values on a cut have that cut as both edges.
- A whole band of n values reports degree 2n − 1, as a whole sample does.
- A count that's too small for two or more bands gets `:too_few_for_bands`, with how many are needed, even if it's 0 or less. With one band it gets `:too_few_nodes`.
- Each of a density's bands is integrated as a range of its own, with all of `max_splits`. But a cut beyond the last weight on the way to infinity doesn't stop that search, so it doesn't make an overflow's 0 a true cutoff.
- A density's band counts as having no weight if its share is under 2e-308, where an F64 starts to lose digits. A band whose nodes' weights would underflow is limited by rounding.
- A cut at a density's own end makes no band.
- A grid is refused if one of its rules doesn't reach its degree.
- A grid has a part for each combination of its inputs' bands. Each part is the full product of those bands' rules when that takes no more points than the sparse one.
- A grid of degree 0 or 1 has one point for each combination of bands, at their means, even if they have fixed ends. But at any degree, a band whose smaller rules are broken by rounding is used whole.
- A fixed end that's far beyond its band's weight is left out of the grid's smaller rules, where its rounding would spoil the degree. That band's largest rule in the grid still has it.
- A negative scale turns a rule around: its nodes and bands are still in increasing order, and a fixed low end becomes a fixed high end.
- A node or a finite edge is converted to `scale * x + shift` just as F64s compute it. If that overflows, the call fails with `:overflow`, so a finite end never turns infinite.
- A conversion fails with `:nodes_collide` if two nodes meet, or a node meets a cut at the edge of its band. Two cuts with no weight between them may meet. Both of a density's ends count as cuts here, but a sample's node may meet an end.
- A conversion fails with `:too_coarse` if its rounding could make a band's degree untrue. A node may be off by a millionth of the distance from its band's median to its farthest data, or of the nodes' span in an infinite band, plus what the tolerance allows at worst. The rounding of the build and of every conversion since counts toward that. A whole band, or one of degree 0, has no such limit.
- Rounding that was forgiven far from 0 stays forgiven when the rule is shifted back.
