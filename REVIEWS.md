# Reviews
Since these were written, bugs 1 and 2 of each review have been fixed, and so has the first one's gap about a fill value. Their other bugs are still open.

## 2027-01-08, at 2d0c52b

### Bugs, worst first
1. **An ordinary large sample gets no rule at all.**
   - Input: `from_sample(List.filled_by(n, k => F64(k) / F64(n)), 5)`, with n = 60 million. Or n = 100,000, with `Options { tolerance: 1e-12 }`.
   - Right answer: five nodes near 0.0469, 0.2308, 0.5, 0.7692 and 0.9531, as requested. The spec is for any large sample, and evenly spaced values are among the easiest: 70 million get that rule, and 131,072 get theirs at 1e-12.
   - The program fails with `:nothing_verified`. So it does for 80 and 100 million, and for a million at 1e-12. Asking for just one node, the mean, fails too (tried with 100 million, and with 100,000 at 1e-12).
   - Seen beside it: a million values' weights add up to 1 + 8e-12. That's within the tolerance, but for a million timestamps in one second at 1.7e9, `rule.mean(x => x)` is 0.013 s late.
2. **A stepped density gets wrong weights, labeled as verified.**
   - Input: `from_density(x => x.floor() + 1.0, 0.0, 200.0, 2, Options { ends: :low, cuts: [100.0] })`.
   - Right answer: a total weight of 1 + 2 + … + 200 = 20100, and a first weight of 5050 / 20100 = 0.25124378, to 1e-9. README.md says that jumps are found without help, and by rule 4 even degree 0 has to be right for a model that's constant in each band.
   - The program gives 20100.086 and 0.25124699, `:as_requested`. That weight is off by 13,000 times the tolerance. Uncut, from 0 to 100 with one node and `ends: :high`, the total is 5050.086 for 5050. With a third node, the cut rule is right. Each of the largest errors that I saw was in a rule that had a band whose only node is a fixed end.
3. **A whole sample's grid takes minutes at the rule's own degree.**
   - Input: `rule = from_sample(List.filled_by(2000, k => F64(k)), 2000)`, and then `sparse_grid([rule], rule.degree)`. NOTES.md says that a grid accepts a whole sample at any degree.
   - Right answer: the rule's own 2,000 points, in well under a second, since no smaller rule has that degree.
   - The program takes 163 s to give 2,000 points. With random values, 400 took 1.2 s and 800 took 9 s.
4. **A conversion that rounds nothing is refused for its rounding.**
   - Input: `rule = from_sample(List.filled_by(101, k => 1.7e12 + F64(k)), 1)`, whose node is exactly the mean, 1700000000050. Then `convert(rule, 0.5, 0.0)`.
   - Right answer: the node 850000000025, at degree 1. Halving is exact, and README.md gives `:too_coarse` only where rounding would move a node.
   - The program fails with `:too_coarse`. So it does at a scale of 1.5, which is exact too. A scale of 2 works.

### Known gaps that could hurt a user, for the owner to decide
README.md or NOTES.md allows each of these.
- **A far peak is lost with no warning.** On the whole line, exp(−x²/2) + exp(−(x − 100000)²/2) gets a mean of 0 for 50,000, `:as_requested`, even with a cut between the peaks. Weight past the end of the search is lost too: exp(−x) + 1e-15 exp(−((x − 1e17) / 1e15)²), from 0 up, gets a total of 1 for 2.77.
- **A fill value ruins the other nodes with no warning.** The values 0 to 999 and one 1e36, with 2 nodes, put 99.9% of the weight at 4.3e17 and not 499.5, `:as_requested`.
- **A long finite range forgives a conversion's rounding.** (1 + x)^−12 from 0 to 1e9 has the nodes 0.064 and 0.436. Shifted by 1e15, they're 0.125 and 0.375 above it, still at degree 3, so the mean distance from the end is 0.149 for 0.1. From 0 to infinity, that's refused.
- **A cut in a tail that barely counts can fail the whole call.** x^200 (1 − x)^200 from 0 to 1, a plain posterior, gets `:not_integrable` with a cut at 0.03, though one at 0.05 works.
- **Everyday data can fail to convert.** The eleven values `F64(k) * 0.1`, cut at 0.3, get `:nodes_collide` at 1.8x + 32. This bears on the open question in NOTES.md.
- **A steep pole away from 0 is refused.** A Weibull density of shape 0.3 that starts at 3 gets `:not_integrable`. Starting at 0, or at a tolerance of 1e-6, it gets its rule.
- Two that the owner has decided are as NOTES.md says: 1 / (1 + x²) up to the largest F64 gets half its mean, and −1 / (x ln x) gets a rule at a tolerance of 0.01.

### What I tried
All of it went through programs that import the package, and that aren't committed.
- 3,000 grids of three converted samples, with ties, zero weights, outliers, cuts on values, fixed ends and negative scales, against direct sums in each combination of bands. Five missed 1e-9. In the three worst, an input's weight lay almost all at one value and was shifted far from 0, which I put down to the rounding that README.md forgives.
- 2,000 densities of seven families, moved, scaled and cut, against their exact shares. All but one of the rules were right. That one, a lognormal with σ = 10 that starts inside the range with no break, had a share off by 0.2%. It has about that much weight within an F64 of its start, where README.md says that a peak can be missed. The 45 refusals were shapes as steep as the Weibull above, and one fixed end in an empty band.
- 620 staircase densities (bug 2), samples of up to 100 million values (bug 1), and grids of up to 300 inputs or degree 3,999 (bug 3). Converting the inputs didn't make a grid larger.
- 10,000 calls made of extreme numbers, such as ±0, 5e-324, the largest F64 and infinite cuts. None panicked or hung, and each rule came back the same at a scale of 1, could be mirrored, and went into a grid.

## 2027-01-08, a second review, at 6b6f7db
The code is as it was in the review above, so I looked elsewhere, and didn't try its bugs again.

### Bugs, worst first
1. **In small units, a density loses a peak with no warning.**
   - Input: `from_density(x => peak(x, 1e-14) + peak(x, 1e-13), 0.0, F64.infinity(), 4)`, where `peak(x, m)` is `(-((x - m) / (0.02 * m)).powi(2) / 2.0).exp() / (0.02 * m)`. Those could be gamma-ray lines at 62 and 620 keV, in joules.
   - Right answer: a total weight of 2√(2π) = 5.0133 and a mean of 5.5e-14, since the peaks weigh the same. README.md only lets a peak be missed if it's narrower than about a hundredth of its distance from 0. Here σ is 2% of that, and the width at half height is 4.7%. NOTES.md says that a detail this close to 0 is found if it's 4 times higher than the trend.
   - The program gives 2.5066 and 1e-13, `:as_requested` at degree 7, with every node on the upper peak. It's right with 10 nodes, with a high end of 2e-13, or with the peaks at 1 and 10.
   - Of 200 such pairs, with the lower peak between 1e-20 and 1e-12, 57 got a wrong total. With σ at 3%, 12 did, and at 4%, none. Between 1e-6 and 1e6, none did.
2. **Bursty timestamps get a fraction of their nodes, though their rounding should be forgiven.**
   - Input: `from_sample(List.filled_by(1000, k => 1.7e9 + F64(1000 / (k + 1))), 10)`, which is whole seconds over 17 minutes. Or `from_sample(List.filled_by(200, k => 1.7e12 + F64(k / 100 * 60_000 + k % 100)), 8)`, which is two bursts of milliseconds, a minute apart.
   - Right answer: 10 nodes at degree 19, and 8 at degree 15, as requested. README.md says that for timestamps, the nodes' rounding is forgiven up to a millionth of the range, and these F64s are only 2e-10 and 4e-9 of it apart. Building without the offset, and adding it with `convert`, gives those rules.
   - The program gives 3 nodes at degree 5, and 4 at degree 7, `:limited_by_rounding`. Asked for 15, the first sample gets 14. Asked for just 3, the second gets 2.
3. **A pole that has its break is refused if a cut is a rounding error away.**
   - Input: `from_density(x => 1.0 / (x - 0.3).abs().sqrt(), 0.0, 1.0, 4, Options { breaks: [0.3], cuts: [3.0 * 0.1] })`.
   - Right answer: two bands with shares of 0.39564 and 0.60436, and a total of 2(√0.3 + √0.7) = 2.76877, as with a cut at 0.3 or at 0.3 + 1e-14. NOTES.md lets a density be infinite at its breaks, and `from_density` says that it isn't evaluated there. This isn't the owner's case of two cuts with no F64 between them: there's one cut, and both bands are wide.
   - The program evaluates the density at the break, and fails with `:bad_density(0.3)`. So it does with both places as breaks, and no cut.

### Known gaps that could hurt a user, for the owner to decide
README.md or NOTES.md allows each of these.
- **Chebyshev's weight is refused at about half of all widths.** 1 / √(a² − x²) from −a to a, with 5 nodes, gets `:not_integrable` for a = 25, and for 140 of the whole numbers up to 300. Another 11 get a limited rule. Written as 1 / √((a − x)(a + x)), all 300 are right, but nothing tells a user to try that.
- **A computed cut that just misses an end spoils the whole rule.** From 0 to 0.9, with cuts at 0.3, 0.6 and `3.0 * 0.3`, and 22 nodes, x (0.9 − x) gets `:not_integrable`. A density of 1 gets degree 0, so even a grid of degree 1 refuses it. With 0.9 as the last cut, both get degree 13.
- **So does a band that's constant but for rounding.** The hundred sums `F64(i) * 0.1 + F64(j) * 0.1` of two digits, cut at 0.55 and 0.65, with 4 nodes, get degree 0.
- **A small step near 0 is lost with no warning.** A density of 2 below 1e-10, 1 from there to 1e-8, and then 0 to infinity, gets a total of 1e-8 for 1.01e-8 with one node, `:as_requested`. With two it's right.
- **A slow tail with `sin` in it is refused.** (sin(x) / x)⁴ on the whole line gets `:bad_density` at −9e15, where Stet's `sin` turns NaN. With `sin_full_range` it gets its rule.

### What I tried
All of it went through programs that import the package, and that aren't committed. The package never panicked or hung.
- 900 mixtures of boxes, ramps, poles and power tails, at scales from 1e-12 to 1e9, with cuts and fixed ends, against each band's exact moments up to degree 5. None was refused or wrong, or reported a moment that's infinite. 2,000 pairs of narrow peaks gave bug 1.
- 6,000 samples of 14 kinds, such as mostly zeros, small whole numbers, tight clusters and heavy tails, some with very uneven weights, against direct sums. None was refused or wrong, but 57 of some 430 samples of skewed millisecond timestamps were limited (bug 2).
- 665 grids of 2 to 6 inputs, up to degree 9, with lognormals, rare events, constants and far fixed ends. Each matched its rules' moments to 2e-9 on 25 random monomials.
- Cuts and breaks a few F64s from each other or from an end (bug 3), and poles with no break, which were right or refused.
- Sizes: densities with 400 nodes, 4,000 cuts or 10,000 breaks, and grids with a million combinations of bands or 18 two-valued inputs. None took 10 s. Without breaks, a histogram of 3,000 bins was right, and one of 10,000 got `:not_integrable` at the default `max_splits`.
