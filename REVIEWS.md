# Reviews

## 2027-01-06: all four draws, after limits were added
**No bug found.**

### What I tried
All of it went through a separate program that imports the package. Sums were checked in Python.
- About 5,900 populations of 1 to 1,500 records and 0 to 40 features, with and without groups. They
  had ties, outliers, flags, timestamps, powers, features that repeat or nearly repeat each other,
  and probabilities from 5e-324 to 1. Every sample met the smallest generous limits and matched the
  one without limits. Shares, fixed sizes, reported totals and the rounding's bounds all held.
- How often each record came up, in 8,000 draws from each of 210 populations, with and without groups.
- Limits of −0, 5e-324, 1.7e308, ±infinity and not a number, limits just under generous, too many
  limits, no records, no features, and a certain record of 1e18 beside records of 1.
- Labels that are text, borrowed text, pairs, records, variants, optionals, lists and multiples of 2^32.
- Times for seven shapes of features and four sizes of group, from 400,000 records with 10 features
  to 100 with 4,000. Time grew linearly with the records, and no draw took over 3.4 s.

### For the owner to decide
1. **Should a limit that every sample meets be refused?** README.md and NOTES.md say that it can be,
   and the ticket only protects generous limits. But it hits ordinary plans:
   - Take 5,000 invoices worth 100 + i % 400, with probabilities in proportion to value that add up
     to 50, and value as the only feature. In 1,000 draws, none was off by over 5e-11. Yet a limit of
     14,775, which is 1% of the total, is refused, with the advice to raise record 26's probability.
   - Take 1,000 invoices of probability 0.05 with features (0.05, value), where invoice 7 is worth
     60,000 and the rest 100. Limits of (0, 1,000) blame the size and record 0. The size is always
     exactly 50, and the real trouble is the value and record 7.

### A gap in the checks
**Nothing checks that a draw by groups starts its rounding with every feature still kept.** The
limits by groups rely on that, and the committed code does it. But in a scratch copy I had
`Pool.prefixes` keep only the first feature, and every proof, test and script still passed.

This input shows the difference: 600 records of probability 0.5, in groups of 1, 2, 5 or 600, whose
features are 0.5 and then 10, 40 or 100 random values of ±1, with the smallest generous limits. The
copy broke a limit in 317 of 1,200 draws, by up to 5.25 times. The committed code broke none.

### What's called proved
- The claim about which record a `LimitTooTight` names shares `swing` with the code. With magnitude ×
  probability there, every proof still passed, though 11 tests failed. README.md now says so.
- README.md called it proved that at most two records are undecided when the first feature is given
  up by groups. The slip above makes that false and passes, so it now says just what's proved.
- `stet prove` calls eight claims in cube.stet "empty". They aren't: a planted slip against each
  stopped its proof.

## 2027-01-06: a second look, at callers, large inputs and the gaps that README.md names
**No bug found.**

### What I tried
All of it went through a separate project that added the package with `stet add`.
- One caller built five ways: plain, development, release, without AVX-512 and for JavaScript. All
  gave the same samples and totals. It had records that can't be copied, Decimal labels, functions
  whose answers change between calls, a draw inside a draw, and a bad random number at each point of
  a draw by groups within limits.
- README.md's three examples, as printed, 500 times each. Each did what README.md says.
- 6,000 populations of 6 to 700 records, 22 draws each with groups and 22 without. They had crossed
  groupings, features that are constant or nearly so in a group, groups whose units run from 1e-120
  to 1e120, credits that cancel invoices, copies of a feature cut to 7 to 15 digits, and stand-ins
  such as 9.99e99. Some draws had only 0 or only 0.5 for random numbers. Shares and fixed sizes held,
  and the rounded records could explain each imbalance's size and sign, in every group too.
- How often each record and each pair came up, in 12,000 draws from each of 200 small populations,
  with and without groups. Reordering, relabelling and changing units or signs made no difference.
- Freak draws, with probabilities of 1e-14 and 1e-15 and random numbers pushed towards 1. Of 160,000,
  none was off by more than the smallest generous limits. In 36, a group missed its share, which
  README.md allows of a freak draw. With uniform numbers, none did.
- Many records with many features. With 50 features, time was linear up to 400,000 records. With 400
  or 1,000, groups took 2 to 6 times as long as none, within what README.md says. The slowest was
  2,000 records in pairs with 1,000 features, at 77 s and 500 MB, with four draws running at once.

### For the owner to decide
1. **Should README.md say how many digits a random number needs?** It says that a step's chance is
   rounded down to the numbers' spacing, but only gives figures for `rng.float()`. An auditor might
   use a printed table, and gets too few records with no warning. Take 5,000 invoices worth
   100 + i % 400, each of probability 0.005, with value as the only feature. Over 2,000 draws:

   | Random numbers | Mean size (should be 25) | Of those, worth under 200 (should be 6.5) |
   |-|-|-|
   | 2 digits | 20.4 | 1.7 |
   | 3 digits | 24.3 | 5.8 |
   | 4 digits | 24.9 | 6.4 |
   | `rng.float()` | 25.1 | 6.6 |

   The mean imbalance stayed under 0.1% of the total, so it doesn't show the bias. With no features
   and two digits, 1,000 records of that probability gave an empty sample every time.
2. **Should a refusal name every record that's too large for a limit?** It names one, as the ticket
   asks, so README.md's loop reads the whole ledger again for each. Take a million invoices of
   probability 0.001, worth 60,000 where i % 200 is 7 and otherwise 100 + i % 400, with that
   example's features and 10% limit. The loop was refused 5,000 times and took 138 s, of which the
   draw took 0.3 s. Its sample was within the limit.
