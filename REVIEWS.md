# Reviews

## 2027-01-06: all four draws, after limits were added
**No bug found.**

### What I tried
All of it went through a separate program that imports the package. Sums were checked in Python.
- About 5,900 populations of 1 to 1,500 records and 0 to 40 features, with and without groups. They
  had ties, outliers, flags, timestamps, powers, features that repeat or nearly repeat each other,
  and probabilities from 5e-324 to 1. Every sample met the smallest generous limits and matched the
  one without limits. Shares, fixed sizes, reported totals and the rounding's bounds all held.
- How often each record came up, in 8,000 draws from each of 210 populations, with and without groups.
- Limits of −0, 5e-324, 1.7e308, ±infinity and not a number, limits just under generous, too many
  limits, no records, no features, and a certain record of 1e18 beside records of 1.
- Labels that are text, borrowed text, pairs, records, variants, optionals, lists and multiples of 2^32.
- Times for seven shapes of features and four sizes of group, from 400,000 records with 10 features
  to 100 with 4,000. Time grew linearly with the records, and no draw took over 3.4 s.

### For the owner to decide
1. **Should a limit that every sample meets be refused?** README.md and NOTES.md say that it can be,
   and the ticket only protects generous limits. But it hits ordinary plans:
   - Take 5,000 invoices worth 100 + i % 400, with probabilities in proportion to value that add up
     to 50, and value as the only feature. In 1,000 draws, none was off by over 5e-11. Yet a limit of
     14,775, which is 1% of the total, is refused, with the advice to raise record 26's probability.
   - Take 1,000 invoices of probability 0.05 with features (0.05, value), where invoice 7 is worth
     60,000 and the rest 100. Limits of (0, 1,000) blame the size and record 0. The size is always
     exactly 50, and the real trouble is the value and record 7.

### A gap in the checks
**Nothing checks that a draw by groups starts its rounding with every feature still kept.** The
limits by groups rely on that, and the committed code does it. But in a scratch copy I had
`Pool.prefixes` keep only the first feature, and every proof, test and script still passed.

This input shows the difference: 600 records of probability 0.5, in groups of 1, 2, 5 or 600, whose
features are 0.5 and then 10, 40 or 100 random values of ±1, with the smallest generous limits. The
copy broke a limit in 317 of 1,200 draws, by up to 5.25 times. The committed code broke none.

### What's called proved
- The claim about which record a `LimitTooTight` names shares `swing` with the code. With magnitude ×
  probability there, every proof still passed, though 11 tests failed. README.md now says so.
- README.md called it proved that at most two records are undecided when the first feature is given
  up by groups. The slip above makes that false and passes, so it now says just what's proved.
- `stet prove` calls eight claims in cube.stet "empty". They aren't: a planted slip against each
  stopped its proof.
