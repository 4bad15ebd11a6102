# Reviews

## 2027-01-08, at 2d0c52b

### Bugs, worst first
1. **An ordinary large sample gets no rule at all.**
   - Input: `from_sample(List.filled_by(n, k => F64(k) / F64(n)), 5)`, with n = 60 million. Or n = 100,000, with `Options { tolerance: 1e-12 }`.
   - Right answer: five nodes near 0.0469, 0.2308, 0.5, 0.7692 and 0.9531, as requested. The spec is for any large sample, and evenly spaced values are among the easiest: 70 million get that rule, and 131,072 get theirs at 1e-12.
   - The program fails with `:nothing_verified`. So it does for 80 and 100 million, and for a million at 1e-12. Asking for just one node, the mean, fails too (tried with 100 million, and with 100,000 at 1e-12).
   - Seen beside it: a million values' weights add up to 1 + 8e-12. That's within the tolerance, but for a million timestamps in one second at 1.7e9, `rule.mean(x => x)` is 0.013 s late.
2. **A stepped density gets wrong weights, labeled as verified.**
   - Input: `from_density(x => x.floor() + 1.0, 0.0, 200.0, 2, Options { ends: :low, cuts: [100.0] })`.
   - Right answer: a total weight of 1 + 2 + … + 200 = 20100, and a first weight of 5050 / 20100 = 0.25124378, to 1e-9. README.md says that jumps are found without help, and by rule 4 even degree 0 has to be right for a model that's constant in each band.
   - The program gives 20100.086 and 0.25124699, `:as_requested`. That weight is off by 13,000 times the tolerance. Uncut, from 0 to 100 with one node and `ends: :high`, the total is 5050.086 for 5050. With a third node, the cut rule is right. Each of the largest errors that I saw was in a rule that had a band whose only node is a fixed end.
3. **A whole sample's grid takes minutes at the rule's own degree.**
   - Input: `rule = from_sample(List.filled_by(2000, k => F64(k)), 2000)`, and then `sparse_grid([rule], rule.degree)`. NOTES.md says that a grid accepts a whole sample at any degree.
   - Right answer: the rule's own 2,000 points, in well under a second, since no smaller rule has that degree.
   - The program takes 163 s to give 2,000 points. With random values, 400 took 1.2 s and 800 took 9 s.
4. **A conversion that rounds nothing is refused for its rounding.**
   - Input: `rule = from_sample(List.filled_by(101, k => 1.7e12 + F64(k)), 1)`, whose node is exactly the mean, 1700000000050. Then `convert(rule, 0.5, 0.0)`.
   - Right answer: the node 850000000025, at degree 1. Halving is exact, and README.md gives `:too_coarse` only where rounding would move a node.
   - The program fails with `:too_coarse`. So it does at a scale of 1.5, which is exact too. A scale of 2 works.

### Known gaps that could hurt a user, for the owner to decide
README.md or NOTES.md allows each of these.
- **A far peak is lost with no warning.** On the whole line, exp(−x²/2) + exp(−(x − 100000)²/2) gets a mean of 0 for 50,000, `:as_requested`, even with a cut between the peaks. Weight past the end of the search is lost too: exp(−x) + 1e-15 exp(−((x − 1e17) / 1e15)²), from 0 up, gets a total of 1 for 2.77.
- **A fill value ruins the other nodes with no warning.** The values 0 to 999 and one 1e36, with 2 nodes, put 99.9% of the weight at 4.3e17 and not 499.5, `:as_requested`.
- **A long finite range forgives a conversion's rounding.** (1 + x)^−12 from 0 to 1e9 has the nodes 0.064 and 0.436. Shifted by 1e15, they're 0.125 and 0.375 above it, still at degree 3, so the mean distance from the end is 0.149 for 0.1. From 0 to infinity, that's refused.
- **A cut in a tail that barely counts can fail the whole call.** x^200 (1 − x)^200 from 0 to 1, a plain posterior, gets `:not_integrable` with a cut at 0.03, though one at 0.05 works.
- **Everyday data can fail to convert.** The eleven values `F64(k) * 0.1`, cut at 0.3, get `:nodes_collide` at 1.8x + 32. This bears on the open question in NOTES.md.
- **A steep pole away from 0 is refused.** A Weibull density of shape 0.3 that starts at 3 gets `:not_integrable`. Starting at 0, or at a tolerance of 1e-6, it gets its rule.
- Two that the owner has decided are as NOTES.md says: 1 / (1 + x²) up to the largest F64 gets half its mean, and −1 / (x ln x) gets a rule at a tolerance of 0.01.

### What I tried
All of it went through programs that import the package, and that aren't committed.
- 3,000 grids of three converted samples, with ties, zero weights, outliers, cuts on values, fixed ends and negative scales, against direct sums in each combination of bands. Five missed 1e-9. In the three worst, an input's weight lay almost all at one value and was shifted far from 0, which I put down to the rounding that README.md forgives.
- 2,000 densities of seven families, moved, scaled and cut, against their exact shares. All but one of the rules were right. That one, a lognormal with σ = 10 that starts inside the range with no break, had a share off by 0.2%. It has about that much weight within an F64 of its start, where README.md says that a peak can be missed. The 45 refusals were shapes as steep as the Weibull above, and one fixed end in an empty band.
- 620 staircase densities (bug 2), samples of up to 100 million values (bug 1), and grids of up to 300 inputs or degree 3,999 (bug 3). Converting the inputs didn't make a grid larger.
- 10,000 calls made of extreme numbers, such as ±0, 5e-324, the largest F64 and infinite cuts. None panicked or hung, and each rule came back the same at a scale of 1, could be mirrored, and went into a grid.
