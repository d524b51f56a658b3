# cube
Balanced sampling by the cube method, for Stet programs. It draws a random sample of any records, in
which each is chosen with the probability that you give it, and whose estimated totals stay close to
the population's on the features that you care about.

Add it with `stet add PATH/TO/cube stats/cube`, and call `draw`:

```stet
import random
import stats/cube

data Invoice { dollars: F64, is_foreign: Bool }

fn main() {
  invoices = List.filled_by(1000, i => Invoice { dollars: F64(100 + i), is_foreign: i % 5 == 0 })
  var rng = random.new(Random.bytes(8).load_le64(0))  // Or a fixed seed, to repeat a draw.

  sample = cube.draw(
    invoices,
    _ => 0.05,  // Each record's probability.
    invoice => [0.05, if invoice.is_foreign { 1.0 } else { 0.0 }, invoice.dollars],  // Its features.
    () => rng.float(),
  )

  for position in sample.chosen { Console.print("audit invoice {position}") }
  dollars = sample.balances[2]
  Console.print("estimated {dollars.estimate} of {dollars.total}, off by {dollars.imbalance}")
}
```
That picks exactly 50 invoices, of which exactly 10 are foreign. demo/main.stet compares a balanced
sample with a simple one, and `stet run demo/main.stet` builds and runs it.

## What you pass
- **A probability** is above 0 and at most 1.
- **Features** are finite numbers, the same count for every record, **most important first**.
  - To fix the sample's size, make the probability the first feature. The size is then the sum of
    the probabilities, rounded up or down if that isn't whole.
  - To fix each group's share, [draw by groups](#drawing-by-groups).
  - Units don't matter, and features may repeat each other.
- **Random numbers** are independent, uniform, at least 0 and below 1. A draw takes at most two per
  record, and the same records and numbers give the same sample.

**Each random number needs at least 15 random decimal digits,** which `rng.float()` has. Coarser
ones bias the sample without any failure or large imbalance, since a draw can't tell how fine its
numbers are. With two digits, samples that should have averaged 25 invoices averaged 20.4, and had
only a quarter of the small ones that they should.

To use a printed table, join its digits, and take fresh ones for each number:

```stet
// Joins five groups of three digits, so 123, 456, 789, 012 and 345 give 0.123456789012345.
fn join_digits(groups: [Int; 5]) -> F64 {
  var digits = 0
  for group in groups { digits = 1000 * digits + group }
  F64(digits) / 1e15
}
```

## What you get
| Field | What it holds |
|-|-|
| `chosen` | The positions of the chosen records, in ascending order. |
| `rounded` | The positions of the last few records, at most one per feature, which were decided by giving up features from last to first. They're in ascending order, and may or may not be chosen. |
| `balances` | For each feature, its `total`, the sample's `estimate` (the sum of value ÷ probability) and the `imbalance` (estimate − total). It's empty if there are no records. |

Only the rounded records cause imbalance. Each can move a total by up to its value ÷ probability,
and at most one of them moves the first feature's, two the second's, and so on. **An outlier can
make the imbalance large.** Give such a record a higher probability, or 1. Don't draw again until
you like the imbalance, since that changes the probabilities. [Set a limit](#limiting-the-imbalance)
instead.

`draw` fails with `cube.Invalid` for a bad `probability`, a different `feature_count`, a feature
that's `not_finite`, or one that's `too_large`, which means that its magnitudes ÷ probabilities add
up to over 1e308. It fails with `cube.BadRandomNumber` for a random number that's out of range.

## Drawing by groups
To draw from each branch, district or other group (stratum), call `draw_by_groups`. It also takes a
function that gives each record's label, which is anything that can be a map's key, such as text, a
number or a pair. Records with equal labels form a group, wherever they stand in the list.

```stet
import random
import stats/cube

data Invoice { branch: Text, dollars: F64 }

fn main() {
  branches: List<Text> = ["Leeds", "York", "Hull"]
  invoices = List.filled_by(1000, i => Invoice { branch: branches[i % 3], dollars: F64(100 + i) })
  var rng = random.new(Random.bytes(8).load_le64(0))

  sample = cube.draw_by_groups(
    invoices,
    invoice => invoice.branch,  // Each record's label.
    _ => 0.1,
    invoice => [0.1, invoice.dollars],  // The probability comes first, to fix the whole size too.
    () => rng.float(),
  )

  Console.print("Chose {sample.chosen.size} invoices, off by {sample.balances[1].imbalance}")
  for group in sample.groups {
    off_by = group.balances[1].imbalance
    Console.print("{group.label}: {group.chosen.size} of {group.record_count}, off by {off_by}")
  }
}
```
That picks exactly 100 invoices, with 33 or 34 from each branch. `stet run demo/groups.stet` runs it.

- **Each group gets its share,** which is the sum of its probabilities, rounded down or up if that
  isn't whole. This needs no feature, and is never given up. Certain records count towards it.
- **Each group's own totals are reproduced,** however small they are, apart from its rounded
  records. It has at most one per feature, plus one, and any of them can move any of its totals.
- **The groups' errors cancel.** However many groups there are, the population's totals are
  reproduced apart from at most two records per feature. At most two of those move the first
  feature's total, four the second's, and so on.

The probabilities, features, random numbers and failures are as for `draw`. Each of your functions
of a record is called once per record. The result has `chosen`, `rounded` and `balances` for the
whole population, and `groups`, which lists every group in order of first appearance:

| Field | What it holds |
|-|-|
| `label` | The group's label. |
| `record_count` | How many records it has. |
| `share` | The sum of their probabilities. |
| `chosen` | The positions of its chosen records in your whole list, in ascending order. |
| `rounded` | The same for its rounded records, which may or may not be chosen. |
| `balances` | Its own `total`, `estimate` and `imbalance` for each feature. |

A record is in just one group. To cross two groupings, such as region and month, use a pair as the
label, which fixes the share of each combination. Or label by one, and add a feature for each value
of the other, which is the probability for its members and 0 for the rest. Those may be missed.

## Limiting the imbalance
To say how far off an estimate may be, call `draw_within` or `draw_by_groups_within`. Each takes a
list of limits just before the random numbers, in the features' order and units. A limit is the
largest imbalance, up or down, that you accept in the population's total. Infinity means no limit,
and features past the end of the list have none. Nor do groups' own totals.

```stet
import random
import stats/cube { LimitTooTight }

data Invoice { dollars: F64, probability: F64 }

fn main() {
  var invoices = List.filled_by(5000, i => Invoice {
    dollars: if i % 2000 == 7 { 60_000.0 } else { F64(100 + i % 400) },
    probability: 0.05,
  })

  audit(edit invoices, limit: 0.1 * invoices.sum(invoice => invoice.dollars))
}

fn audit(edit invoices: [Invoice], limit: F64) {
  var rng = random.new(Random.bytes(8).load_le64(0))
  loop {
    sample = cube.draw_within(
      invoices,
      invoice => invoice.probability,
      invoice => [invoice.probability, invoice.dollars],
      [F64.infinity(), limit],  // The size has no limit, and the value has one.
      () => rng.float(),
    ) catch LimitTooTight(refusal) {
      needed = refusal.to_make_certain.size
      Console.print("The limit needs {needed} more invoices to be certain")
      if needed > invoices.size / 10 {  // Decide for yourself how many you can afford.
        Console.print("That's too many to audit, so think again about the limit")
        return
      }

      for record in refusal.to_make_certain { invoices[record].probability = 1.0 }
      continue
    }

    Console.print("Off by {sample.balances[1].imbalance}, with a limit of {limit}")
    return
  }
}
```
That's refused once, makes the three large invoices certain, and then draws.
`stet run demo/limits.stet` runs it.

A sample that you get is within your limits, up to floating-point error. It's the one that the same
random numbers give without limits, so each record still has its probability.

**A draw fails with `cube.LimitTooTight` exactly when a limit is under the worst that the rounding
could do.** For a feature, take each record whose probability is below 1, and divide its magnitude
by its probability. The worst case is the sum of the largest few of those, or of all if there are
fewer:

| Feature | First | Second | nth |
|-|-|-|-|
| `draw_within` | the largest one | the largest 2 | the largest n |
| `draw_by_groups_within` | the largest 2 | the largest 4 | the largest 2n |

A limit may fall short of that sum by 1e-12 of it, in case you round it differently. The failure is
about the most important feature whose limit is too tight:

| Field | What it holds |
|-|-|
| `feature`, `limit` | That feature and its limit. |
| `record` | The uncertain record with the largest magnitude ÷ probability in that feature, or the first of any that tie. |
| `to_make_certain` | The fewest records that get that limit accepted once they're certain. They're ranked by magnitude ÷ probability, largest first, with ties in list order, so they begin with `record`. The message only says how many there are. |

Give all the listed records a probability of 1, and that limit is accepted. With any one of them
left as it was, it isn't. A later feature's limit may still be refused, with a list of its own. You
can also move the feature earlier or loosen the limit.

This is decided from the records alone, so drawing again won't help. A limit under the worst case
fails even if most samples would meet it, since keeping just those would change the probabilities.
It fails even if all would, as with a limit of 0 on a fixed size.

**Give no limit to a first feature that's in proportion to the probabilities.** It's reproduced
whenever they add up to a whole number. That goes for the size, and for value if you choose invoices
in proportion to it, as is usual in an audit.

**Look at how many records a refusal lists before you make them certain,** since they'll all be in
your sample, and it may list every one. Say that you draw 50 of 5,000 invoices in proportion to
value. Every sample reproduces the total, yet a limit of 1% is refused, and lists all 5,000.

A draw fails with `cube.BadLimit` for a limit that's negative or not a number, or that has no
feature to match while there are records. That has the first such limit's `position`. Bad records
are refused first, then bad limits, then tight ones, and none of those uses a random number.
Positions, features and records are counted from 0.

## Accuracy and speed
Only a stated probability of exactly 1 makes a record certain. After a step of the walk, a
probability within 1e-12 of 1 counts as 1, and one that has fallen to 1e-12 of its stated or
previous value counts as 0. A record's features count as a mix of other records' if they're within
1e-13 of one, with each feature measured against its total magnitude.

Each step's chance is rounded down to the spacing of your random numbers, which is 2^-53 (about
1e-16) for `rng.float()`, so a step whose chance is under that is never taken. A record's chance
can be off by that much for each record in the population. Among a few records, a probability of
1e-12 is honoured to three or four digits. Among 6,000 nearly certain ones, it has come out 30% low.

Floating-point error in a total is normally under 1e-10 of the feature's total magnitude. It can be
more in a freak draw that gives very rare records huge weights. But its average over all draws is
under 1e-11, so an error of 1e-5, say, comes in at most one draw in a million. It can also put a
fixed size off by one, which for a million records had a chance of about 1e-9. A group's share is
kept in the same way, and can be missed as rarely.

For n records and p features, let k be the smaller of the two. Time grows as n·p·k, plus at most
k²·p·log p for the rounding, and memory as n·p, plus k²·log p. On one core, a million records took
0.7 s with 3 features and 2 s with 10, and 100 records took 0.5 s with 4,000. Many of both is slow:
2,000 records with 1,000 features took 10 s.

By groups, time and memory are still linear in the records, however many groups there are. With 3
features, a million records took 0.7 s in one group, 1.4 s in 100,000 and 3.4 s in a group each.
With hundreds of features, most of the time goes on the rounding, and a draw took 2 to 8 times as
long as one without groups.

Judging limits takes one more pass over the records for each. With a million records and 3 features,
that added about 0.05 s. A refusal also sorts the records, and took under 0.2 s for a million,
however many it listed.

## What's proved
The proofs cover which records a sample can name, what's refused, and that a draw ends. **Each
record's chance, the balance of the totals, each group's share and keeping within your limits are
[only tested](#whats-only-tested).**

The rules below are proved for any probabilities, features and random numbers, by the claims in
cube.stet and src/. They assume that your functions return, and that a record's numbers and label
depend only on the record. Draws by groups are proved for labels that are whole numbers.

**Every draw**
- A sample has only real records, in ascending order, none of them twice, and every one whose
  probability is 1.
- `rounded` lists at most one record per feature, or two by groups. That those explain the
  imbalance is only tested.
- No sample is drawn if a probability is out of range, a feature isn't finite or the feature counts
  differ.
- A `BadRandomNumber` holds a number that's out of range.
- A draw always ends. It never panics, apart from one check at run time, that a random position is
  in range.

**`draw` and `draw_by_groups`.** The draws with limits are only tested to give the same samples, and
so to keep these rules too.
- `rounded` has only real records whose probability is below 1, in ascending order, none of them
  twice.
- No sample is drawn if a feature is too large.
- Records are only refused for a fault that they really have. When a refusal names a record, no
  earlier one has a bad probability, feature count or value. Whether `too_large` comes before or
  after another fault is only tested.
- Each label is listed once, with its true count of records. A group's `chosen` has just the
  sample's records with that label. Its `rounded` has only its own records whose probability is
  below 1, and at most one per feature, plus one. Both are in ascending order. The groups' order,
  `share` and `balances` are only tested.
- With n records and p features, `draw`'s walk holds at most p + 1 records at a time. It looks for a
  direction among them at most 2n times, and at most 2p more for the rounding. The time that a draw
  takes is only tested.
- By groups, the rounding starts with every feature kept, and each step gives up at most one. It
  only gives up the nth once at most 2n records are undecided, and its search has found no move that
  keeps it. That the search finds such a move whenever there is one, and that the move really keeps
  those features' totals, are only tested.

**Limits**
- No sample is drawn if a limit is bad. No limit is blamed if a record has a bad probability,
  feature count or value.
- The check of the limits reports the first bad one, ahead of any that's too tight, and never calls
  a good one bad.
- When that check finds a limit too tight, it reports that feature's own limit, which is finite.
  Which limits are too tight is only tested.
- A `LimitTooTight` names a record whose probability is below 1. The check picks the one that it
  measures as largest, or the first of any that tie. That it measures your feature's magnitude ÷
  probability is only tested.
- The records that it lists all have probabilities below 1, and the check lists none twice. That
  they're enough, and the fewest, is only tested.

**Random numbers.** These rules cover the one function that takes and checks your numbers. That no
number gets around it is only tested.
- A draw with limits uses no random number until the limits have been accepted, and none if it
  refuses a record or a limit.
- `draw` uses none if it refuses a record. For `draw_by_groups`, that's only tested.
- A number that's out of range never leads to a sample. By groups, that's only tested.
- Given a step's chance, the walk takes the step with that chance, to within 1e-15. Working out the
  chance is only tested.

## What's only tested
- **Each record is chosen with its probability.** On small populations, the tests find exactly which
  random numbers lead `draw` to each sample, and add up their shares. Those agree to ten digits,
  give or take 2^-53 per record. The walk by itself, given exact chances, agrees to ten digits for
  probabilities down to 1e-250. The tests also count real draws, and without groups, compare each
  whole sample's chance with a plain version's.
- **Totals are reproduced apart from the rounding,** to within the floating-point error above, and
  features are given up in order. The tests include ties, outliers, features that nearly repeat each
  other or add up to nothing, units from 1e-150 to 1e150, and every outcome of small populations.
- **By groups, a feature is never given up while a less important one is kept, or before it has to
  be.** For up to 30 features, each step of the rounding is compared with an exact count of the
  features that could still be kept. Limits by groups are also tested with 101 features.
- **Each group gets its share,** and a fixed size is met, with or without groups. Over every outcome
  of small populations, the chance that a group misses its share is under 1e-11.
- A first feature in proportion to probabilities that add up to a whole number is reproduced, with
  or without groups.
- Each group's own totals are reproduced apart from its rounding, even beside far larger values.
- Labels that aren't whole numbers form groups in the same way.
- **A sample is within its limits,** even the tightest that are accepted, and is the same as without
  them. A draw fails for just the limits that a plain version says, and names the first of them.
- **Making a refusal's listed records certain gets that limit accepted,** and none of them can be
  spared. The list is the one that a plain version gives.
- The reported totals, estimates and imbalances are right.
- Every order of visiting the records is equally likely, so listing them differently changes no
  sample's chance. Nor do a feature's units or the labels' spelling.
- Certain records use no random numbers, and don't affect which others are chosen. A draw takes at
  most two numbers for each uncertain record.
- Numbers that are joined from 15 digits give 2,000 samples the right average size, and the right
  share of small invoices.
- A bad random number is refused at once, and good ones always give a sample.
- Time grows linearly up to a million records, with even, uneven and certain probabilities,
  and with dense features, sparse groups, repeated features and outliers. By groups, it does so for
  one group, groups of ten and a group per record.
- Limits never triple a draw's time, for up to a million records or 4,000 features. A refusal
  takes under 10 s for a million records, even if it lists them all.
- The rounding takes at most 4·log₂ p times as long as the walk before it, for up to 10,000 features.
  By groups, it takes at most 20·log₂ p times as long as the walk that cancels the groups' errors.
