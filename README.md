# cube
This Stet package draws a random sample that resembles the population it came from, by the cube
method. You give each record a probability of being chosen, and some numbers that you care about,
called its *features*. The sample honours those probabilities, and its estimate of each feature's
total stays close to the true one. An auditor could pick invoices that are balanced on value and
region, and a test runner could pick a representative subset of its cases.

A draw takes a random walk that pushes each probability towards 0 or 1 without changing any total.
It then *rounds* the last few records, by giving up the features from least to most important.

## Drawing a sample
Add the package with `stet add PATH/TO/cube stats/cube`, and call `draw`:

```stet
import random
import stats/cube

data Invoice { dollars: F64, is_foreign: Bool }

fn main() {
  invoices = List.filled_by(1000, i => Invoice { dollars: F64(100 + i), is_foreign: i % 5 == 0 })
  var rng = random.new(Random.bytes(8).load_le64(0))  // Or a fixed seed, to repeat a draw.

  sample = cube.draw(
    invoices,
    _ => 0.05,  // Each record's probability.
    invoice => [0.05, if invoice.is_foreign { 1.0 } else { 0.0 }, invoice.dollars],  // Features.
    () => rng.float(),
  )

  for position in sample.chosen { Console.print("audit invoice {position}") }
  dollars = sample.balances[2]
  Console.print("estimated {dollars.estimate} of {dollars.total}, off by {dollars.imbalance}")
}
```
That picks exactly 50 invoices, of which exactly 10 are foreign. demo/main.stet compares a balanced
sample with a simple one, and `stet run demo/main.stet` builds and runs it.

### What you pass
- **A probability** is above 0 and at most 1. A record is *certain* if that's exactly 1, and
  *uncertain* otherwise.
- **Features** are finite numbers, the same count for every record, **most important first**.
  - The sample's size is only fixed if you ask, by making the probability the first feature. It's
    then the sum of the probabilities, rounded up or down if that isn't whole.
  - To fix each group's share, [draw by groups](#drawing-by-groups).
  - Units don't matter, and features may repeat each other.
- **Random numbers** are independent, uniform, at least 0 and below 1. A draw takes at most two per
  uncertain record, and the same records and numbers give the same sample. It visits the records in
  a random order, so the order of your list has no effect on which samples are likely.

**Each random number needs at least 15 random decimal digits,** which `rng.float()` has. Coarser
ones bias the sample without any failure or large imbalance, since a draw can't tell how fine its
numbers are. With two digits, samples that should have averaged 25 invoices averaged 20.4, and had
only a quarter of the small ones that they should.

To use a printed table, join its digits, and take fresh ones for each number:

```stet
// Joins five groups of three digits, so 123, 456, 789, 012 and 345 give 0.123456789012345.
fn join_digits(groups: [Int; 5]) -> F64 {
  var digits = 0
  for group in groups { digits = 1000 * digits + group }
  F64(digits) / 1e15
}
```

### What you get
| Field | What it holds |
|-|-|
| `chosen` | The positions of the chosen records, in ascending order. |
| `rounded` | The positions of the last few records, at most one per feature, which were decided by giving up features from last to first. They're in ascending order, and may or may not be chosen. |
| `balances` | For each feature, its `total`, the sample's `estimate` (the sum of value ÷ probability) and the `imbalance` (estimate − total). It's empty if there are no records. |

Only the rounded records cause imbalance. Each can move a total by up to its *swing* in that
feature, which is its value's magnitude ÷ its probability. At most one of them moves the first
feature's total, two the second's, and so on.

**An outlier can make the imbalance large.** Give such a record a higher probability, or 1.

**Don't draw again until you like the imbalance,** since that changes the probabilities.
[Set a limit](#limiting-the-imbalance) instead.

`draw` fails with `cube.Invalid` for a bad `probability`, a different `feature_count`, a feature
that's `not_finite`, or one that's `too_large`, which means that its swings add up to over 1e308.
If several records are bad, the refusal is about the first of them. It fails with
`cube.BadRandomNumber` for a random number that's out of range.

## Drawing by groups
To draw from each branch, district or other group (stratum), call `draw_by_groups`. It also takes a
function that gives each record's label, which is anything that can be a map's key, such as text, a
number or a pair. Records with equal labels form a group, wherever they stand in the list.

```stet
import random
import stats/cube

data Invoice { branch: Text, dollars: F64 }

fn main() {
  branches: List<Text> = ["Leeds", "York", "Hull"]
  invoices = List.filled_by(1000, i => Invoice { branch: branches[i % 3], dollars: F64(100 + i) })
  var rng = random.new(Random.bytes(8).load_le64(0))

  sample = cube.draw_by_groups(
    invoices,
    invoice => invoice.branch,  // Each record's label.
    _ => 0.1,
    invoice => [0.1, invoice.dollars],  // The probability comes first, to fix the whole size too.
    () => rng.float(),
  )

  Console.print("Chose {sample.chosen.size} invoices, off by {sample.balances[1].imbalance}")
  for group in sample.groups {
    off_by = group.balances[1].imbalance
    Console.print("{group.label}: {group.chosen.size} of {group.record_count}, off by {off_by}")
  }
}
```
That picks exactly 100 invoices, with 33 or 34 from each branch. `stet run demo/groups.stet` runs
it.

- **Each group gets its share,** which is the sum of its probabilities, rounded down or up if that
  isn't whole. This needs no feature, and is never given up. Certain records count towards it.
- **Each group's own totals are reproduced,** however small they are, apart from its rounded
  records. It has at most one per feature, plus one, and any of them can move any of its totals.
- **The groups' errors cancel.** However many groups there are, the population's totals are
  reproduced apart from at most two records per feature. At most two of those move the first
  feature's total, four the second's, and so on.

The probabilities, features, random numbers and failures are as for `draw`. Each of your functions
of a record is called once per record. The result has `chosen`, `rounded` and `balances` for the
whole population, and `groups`, which lists every group in order of first appearance:

| Field | What it holds |
|-|-|
| `label` | The group's label. |
| `record_count` | How many records it has. |
| `share` | The sum of their probabilities. |
| `chosen` | The positions of its chosen records in your whole list, in ascending order. |
| `rounded` | The same for its rounded records, which may or may not be chosen. |
| `balances` | Its own `total`, `estimate` and `imbalance` for each feature. |

A record is in just one group. To cross two groupings, such as region and month, use a pair as the
label, which fixes the share of each combination. Or label by one, and add a feature for each value
of the other, which is the probability for its members and 0 for the rest. Those may be missed.

## Limiting the imbalance
To say how far off an estimate may be, call `draw_within` or `draw_by_groups_within`. Each takes a
list of limits just before the random numbers, in the features' order and units. A limit is the
largest imbalance, up or down, that you accept in the population's total. Infinity means no limit,
and features past the end of the list have none. Nor do groups' own totals.

```stet
import random
import stats/cube { LimitTooTight }

data Invoice { dollars: F64, probability: F64 }

fn main() {
  var invoices = List.filled_by(5000, i => Invoice {
    dollars: if i % 2000 == 7 { 60_000.0 } else { F64(100 + i % 400) },
    probability: 0.05,
  })

  audit(edit invoices, limit: 0.1 * invoices.sum(invoice => invoice.dollars))
}

fn audit(edit invoices: [Invoice], limit: F64) {
  var rng = random.new(Random.bytes(8).load_le64(0))
  loop {
    sample = cube.draw_within(
      invoices,
      invoice => invoice.probability,
      invoice => [invoice.probability, invoice.dollars],
      [F64.infinity(), limit],  // The size has no limit, and the value has one.
      () => rng.float(),
    ) catch LimitTooTight(refusal) {
      needed = refusal.to_make_certain.size
      Console.print("The limit needs {needed} more invoices to be certain")
      if needed > invoices.size / 10 {  // Decide for yourself how many you can afford.
        Console.print("That's too many to audit, so think again about the limit")
        return
      }

      for record in refusal.to_make_certain { invoices[record].probability = 1.0 }
      continue
    }

    Console.print("Off by {sample.balances[1].imbalance}, with a limit of {limit}")
    return
  }
}
```
That's refused once, makes the three large invoices certain, and then draws.
`stet run demo/limits.stet` runs it.

A sample that you get is within your limits, up to floating-point error. It's the one that the same
random numbers give without limits, so each record still has its probability.

**A draw fails with `cube.LimitTooTight` exactly when a limit is under its feature's *worst case*.**
That's the most that the rounding could do. It's the sum of the uncertain records' largest few
swings, or of all of them if there are fewer:

| Feature | First | Second | nth |
|-|-|-|-|
| `draw_within` | the largest one | the largest 2 | the largest n |
| `draw_by_groups_within` | the largest 2 | the largest 4 | the largest 2n |

A limit may fall short of the worst case by 1e-12 of it, in case you round it differently. The
failure is about the most important feature whose limit is too tight:

| Field | What it holds |
|-|-|
| `feature`, `limit` | That feature and its limit. |
| `record` | The uncertain record with the largest swing in that feature, or the first of any that tie. |
| `to_make_certain` | The fewest records that get that limit accepted once they're certain. They're ranked by swing, largest first, with ties in list order, so they begin with `record`. The message only says how many there are. |

Give all the listed records a probability of 1, and that limit is accepted. With any one of them
left as it was, it isn't. A later feature's limit may still be refused, with a list of its own. You
can also move the feature earlier or loosen the limit.

This is decided from the records alone, so drawing again won't help. A limit under the worst case
fails even if most samples would meet it, since keeping just those would change the probabilities.
It fails even if all would, as with a limit of 0 on a fixed size.

**Give no limit to a first feature that's in proportion to the probabilities.** It's reproduced
whenever they add up to a whole number. That goes for the size, and for value if you choose invoices
in proportion to it, as is usual in an audit.

**Look at how many records a refusal lists before you make them certain,** since they'll all be in
your sample, and it may list every one. Say that you draw 50 of 5,000 invoices in proportion to
value. Every sample reproduces the total, yet a limit of 1% is refused, and lists all 5,000.

A draw fails with `cube.BadLimit` for a limit that's negative or not a number, or that has no
feature to match while there are records. That has the first such limit's `position`. Bad records
are refused first, then bad limits, then tight ones, and none of those uses a random number.
Positions, features and records are counted from 0.

## Accuracy and speed
Only a stated probability of exactly 1 makes a record certain. After a step of the walk, a
probability within 1e-12 of 1 counts as 1, and one that has fallen to 1e-12 of its stated or
previous value counts as 0. A record's features count as a mix of other records' if they're within
1e-13 of one, with each feature measured against its total magnitude.

Each step's chance is rounded down to the spacing of your random numbers, which is 2^-53 (about
1e-16) for `rng.float()`, so a step whose chance is under that is never taken. A record's chance
can be off by that much for each record in the population. Among a few records, a probability of
1e-12 is honoured to three or four digits. Among 6,000 nearly certain ones, it has come out 30% low.

Floating-point error in a total is normally under 1e-10 of the feature's total magnitude. It can be
more in a freak draw that gives very rare records huge weights. But its average over all draws is
under 1e-11, so an error of 1e-5, say, comes in at most one draw in a million. It can also put a
fixed size off by one, which for a million records had a chance of about 1e-9. A group's share is
kept in the same way, and can be missed as rarely.

For n records and p features, let k be the smaller of the two. Time grows as n·p·k, plus at most
k²·p·log p for the rounding, and memory as n·p, plus k²·log p. On one core, a million records took
0.7 s with 3 features and 2 s with 10, and 100 records took 0.5 s with 4,000. Many of both is slow:
2,000 records with 1,000 features took 10 s.

By groups, time and memory are still linear in the records, however many groups there are. With 3
features, a million records took 0.7 s in one group, 1.4 s in 100,000 and 3.4 s in a group each.
With hundreds of features, most of the time goes on the rounding, and a draw took 2 to 8 times as
long as one without groups.

Judging limits takes one more pass over the records for each. With a million records and 3 features,
that added about 0.05 s. A refusal also sorts the records, and took under 0.2 s for a million,
however many it listed.

## What's proved, and what's only tested
The proofs cover which records a sample can name, what's refused, and that a draw ends. **Each
record's chance, the balance of the totals, each group's share and keeping within your limits are
only tested.**

The tables give each rule once, and **whatever isn't in its "Proved" column is only tested.** A
proof holds for any probabilities, features and random numbers, and for all four draws unless its
row names some. It assumes that your functions return, and that a record's numbers and label depend
only on the record. Draws by groups are proved for labels that are whole numbers.

### The sample
| Rule | Proved | How the rest is tested |
|-|-|-|
| A sample has only real records, in ascending order, none of them twice, and every certain one. | All of it is proved. | |
| Each record is chosen with its probability. | The random numbers that say yes to a given chance make up that share of the range, to within 1e-15. | On small populations, the tests find exactly which random numbers lead to each sample. Their shares agree to ten digits, give or take 2^-53 per record. Given exact chances, the walk agrees to ten digits down to 1e-250. The tests also count real draws, including ones from 15 joined digits. |
| Totals are reproduced apart from the rounded records. | `rounded` lists at most one record per feature, or two by groups. For `draw` and `draw_by_groups`, those are real, uncertain, different and in ascending order. | The tests include ties, outliers, features that nearly repeat each other or add up to nothing, units from 1e-150 to 1e150, and every outcome of small populations. |
| Features are given up from last to first, and only when no move keeps them. | By groups, the rounding starts with every feature kept, and each step gives up at most one. It only gives up the nth once at most 2n records are undecided and its search has found no move. | By groups, each step is compared with an exact count of the features that could be kept, for up to 30 features. Without groups, each sample's chance is compared with a plain version's. |
| A first feature in proportion to the probabilities fixes the size, and is reproduced if they add up to a whole number. | Nothing is proved. | The tests draw with and without groups. |
| The reported totals, estimates and imbalances are right. | Nothing is proved. | The tests work them out afresh. |
| The records' order, the features' units and the labels' spelling change no sample's chance. | Nothing is proved. | The tests reorder, convert and respell them, and check that every order of visiting is equally likely. |

### Groups
| Rule | Proved | How the rest is tested |
|-|-|-|
| Each group gets its share. | Nothing is proved. | Over every outcome of small populations, the chance of a miss is under 1e-11. |
| Each group's totals are reproduced apart from its rounded records. | For `draw_by_groups`, a group's `rounded` has only its own uncertain records, in ascending order, and at most one per feature, plus one. | The tests include a group of tiny values beside one of huge values. |
| What's reported of each group is true. | For `draw_by_groups`, each label is listed once with its true count of records, and its `chosen` has just the sample's records with that label, in ascending order. | The tests work out the groups' order, `share` and `balances` afresh, and try labels of other types. |

### Limits
"The check" is `check_limits`, the function that judges the limits before a draw begins.

| Rule | Proved | How the rest is tested |
|-|-|-|
| A sample is within its limits, and is the same as without them. | Nothing is proved. | The tests try the tightest limits that are accepted, and by groups, 101 features. |
| A draw fails for the first limit that's under its worst case. | When the check finds a limit too tight, it reports that feature's own limit, which is finite. | Refusals are compared with a plain version's. |
| A refusal names the uncertain record with the largest swing, and lists the fewest that have to be certain. | The named and listed records are all uncertain. The check lists none twice, and names the one that it measures as largest, or the first of any that tie. | The list is compared with a plain version's. The tests also make those records certain, and try sparing each one. |
| A bad limit is refused, after any bad record and before any limit that's too tight. | No sample is drawn if a limit is bad. No limit is blamed if a record has a bad probability, feature count or value. The check reports the first bad limit, ahead of any that's too tight, and never calls a good one bad. | An example has a feature that's too large beside a bad limit. |

### Records and random numbers
The proofs about random numbers cover the one function that takes and checks them, and assume that
no number gets around it.

| Rule | Proved | How the rest is tested |
|-|-|-|
| A population with a bad record is refused, for the first such record. | No sample is drawn if a probability is out of range, a feature isn't finite or the feature counts differ. `draw` and `draw_by_groups` also draw none if a feature is too large, and only refuse records for a fault that they have. When those two name a record, no earlier one has a bad probability, feature count or value. | The tests mix the four faults in every order, and have all four draws refuse the same records. |
| A refused record or limit uses no random number. | It's proved for every draw but `draw_by_groups`. A draw with limits uses none until they've been accepted. | The tests pass a source of numbers that panics. |
| A bad random number is refused at once, and good ones always give a sample. | A `BadRandomNumber` holds a number that's out of range. For `draw` and `draw_within`, such a number never leads to a sample. | The tests put a bad number at each point of a draw. |
| An uncertain record takes at most two random numbers. A certain one takes none, and changes no other's fate. | Nothing is proved. | The tests replay the same numbers with and without certain records. |

### Time
| Rule | Proved | How the rest is tested |
|-|-|-|
| A draw always ends, and never panics. | That it ends is proved. So is that it never panics, apart from one check at run time, that a random position is in range. | The tests try that check with the smallest and largest random numbers. |
| Time grows linearly with the records. | With n records and p features, `draw`'s walk holds at most p + 1 records at a time. It looks for a direction at most 2n times, and at most 2p more for the rounding. | Scripts time up to a million records of several shapes, and by groups, one group, groups of ten and a group per record. |
| The rounding never takes far longer than the walk before it. | Nothing is proved. | For up to 10,000 features, a script allows it 4·log₂ p times as long, or 20·log₂ p times the walk that cancels the groups' errors. |
| Limits add little time, and a refusal takes seconds at most. | Nothing is proved. | Scripts check that limits never triple a draw's time, for up to a million records or 4,000 features, and that listing a million records takes under 10 s. |

## Working on the package
NOTES.md has the rules that must always hold. A change has to pass `stet prove --thorough`, and then
`stet test --thorough --scripts`.

| Where | What's there |
|-|-|
| cube.stet | The four draws and their claims. proved.stet has them proved for any numbers. |
| src/ | The parts of a draw, with their tests. Start with walk.stet, and for groups, strata.stet and pool.stet. |
| cube.tests, tests/ | Examples and laws of the draws, filed by subject. |
| tests/support/, src/fixtures.tests | The helpers that the tests and scripts share, and made-up populations. |
| test/ | Scripts that time large draws. |
| demo/ | Small programs that use the package. |

The spec functions and the plain models look like copies of the code that they check. Keep them
apart from it, or one slip would change both.
