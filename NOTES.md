# Notes

## Open questions about the spec
- **Should weights add up to 1, or to the input's total weight?** The spec speaks of averages, so they add up to 1. A rule also keeps the total, for those who want an integral.
- **Where are the fixed endpoints?** Nodes have to stay within the data's range, so they're that range's own ends. A caller can't fix a node anywhere else.
- **How close is "verified"?** The spec gives no tolerance. It's one part in 10^9, and the caller can choose another.

## Rules that must always hold
1. My model is never run outside my data's range, or twice at one value: a rule's nodes strictly increase within that range.
2. Every weight of a one-dimensional rule is positive.
3. I never get more nodes than I asked for, or than my sample has distinct values.
4. The degree that I'm told is true: up to it, the rule or grid averages polynomials as my data does.
5. If I get fewer nodes than I asked for, the rule says why, and it's the largest that passed verification.
6. An endpoint that I fix is a node, exactly.
7. Input that makes no sense is refused, and never turned into a rule.
