# Notes

## Open questions about the spec
- **Should weights add up to 1, or to the input's total weight?** The spec speaks of averages, so they add up to 1. A rule also keeps the total, for those who want an integral.
- **Where are the fixed endpoints?** Nodes have to stay within the data's range, so they're that range's own ends. A caller can't fix a node anywhere else.
- **How close is "verified"?** The spec gives no tolerance. It's one part in 10^9, and the caller can choose another.
- **What if even the smallest rule fails?** It's returned with degree 0 and labeled, as for a Cauchy density, which has no mean. If not even its weights are right, the call fails.
- **Is "the largest rule that passed" the largest in this call, or that any smaller count would give?** It's this call's. A density is integrated for the count that's asked for, so the two may differ at a tolerance near rounding, or when `max_splits` runs out.

## Rules that must always hold
1. My model is never run outside my data's range, or twice at one value: a rule's nodes strictly increase within that range, and a grid's points are distinct and within their inputs' ranges.
2. Every weight of a one-dimensional rule is positive.
3. I never get more nodes than I asked for, or than my sample has distinct values.
4. The degree that I'm told is true: up to it, the rule or grid averages polynomials as my data does.
5. If I get fewer nodes than I asked for, the rule says why, and it's the largest that passed verification.
6. An endpoint that I fix is a node, exactly.
7. Input that makes no sense is refused, and never turned into a rule.

## Other rules
- A value whose weight is 0, or too small a share of the total for an F64, isn't part of the sample or of its range.
- `total_weight` is infinite if a sample's weights add up to more than an F64 holds. The rule is unharmed.
- A whole sample of n values reports degree 2n − 1, though it's exact for any, and a grid accepts it at any degree.
- Verification forgives the rounding of nodes that lie far from 0, such as timestamps, up to a millionth of the data's range. Coarser data gets a limited rule, unless its offset is subtracted first.
- A density may be infinite at its ends, at 0 and at its breaks. Anywhere else, a value that's negative or not finite fails the call, except for a NaN that follows a 0 on the way to infinity, which ends the range.
- A density that drops to 0 on the way to infinity is taken to go on unseen if it had faded to 1e-30 of its peak or was underflowing, or if it drops in mid-slope and later turns NaN. A moment that depends on that tail is unknown, so the rule is limited or refused. A break at the drop makes it a true cutoff.
- A density whose own integral is infinite, or doesn't settle within `max_splits`, is refused. So is a `count` above `max_splits`.
- The search toward infinity ends 10^12 times farther out than the last weight that it saw.
- Within about 1e-10 of an end, a break or 0, a density is probed at each halving of the distance, down to 1e-300 or to 4e-15 of that place's size. A detail there is found if it's 4 times higher or lower than the trend. A probe that's negative or not finite only ends the probing.
- Breaks may come in any order, and those outside the range are ignored.
- A grid is refused if one of its rules doesn't reach its degree.
- A grid is the full product of its rules when that takes no more points than the sparse one.
- A grid of degree 0 or 1 is one point, at the inputs' means, even if they have fixed ends. But at any degree, an input whose smaller rules are broken by rounding is used whole.
- A fixed end that's far beyond an input's weight is left out of the grid's smaller rules, where its rounding would spoil the degree. That input's largest rule in the grid still has it.
