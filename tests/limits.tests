// Examples of drawing within limits, and of limits that are refused, through the public interface
// alone.
import cube { BadLimit, BadRandomNumber, Balance, GroupedSample, Invalid, LimitTooTight, Sample }
import math
import random
import ./support/draws {
  Plan, draw_groups_within, draw_rows, draw_rows_within, no_label, no_numbers, unlimited,
}
import ./support/rows { Row, positions, row }

fn three_tens(feature_count: Size) -> List<Row> {
  List.filled(3, row(0.5, List.filled(feature_count, 10.0)))
}

fn beside_a_certain_million() -> List<Row> { [row(1.0, [1e6]), row(0.5, [2.0]), row(0.5, [-6.0])] }

fn ones_and_threes() -> List<Row> { List.filled_by(2002, i => row(0.5, [[1.0, 3.0][i % 2]])) }

// Labels that put each pair of rows in a group.
fn pairs(count: Size) -> List<Int> { List.filled_by(count, i => i / 2) }

fn beside_a_certain_thousand() -> List<Row> {
  [3.0, -8.0, 5.0, 8.0, 1.0].map(value => row(0.5, [value])) + [row(1.0, [1000.0])]
}

fn invoices_in_proportion() -> List<Row> {
  values = List.filled_by(5000, i => F64(100 + i % 400))
  values.map(value => row(50.0 * value / 1_477_500.0, [value]))
}

// The refusal that lists these records, and so names the first of them.
fn listing(feature: Size, limit: F64, records: [Size]) -> LimitTooTight {
  LimitTooTight { feature, limit, record: records[0], to_make_certain: records }
}

// Limits that are accepted.

test "an accepted limit gives the sample that no limit does" (seed: u32) {
  var rng = random.new(seed), same_rng = random.new(seed)
  rows = three_tens(1)
  sample = draw_rows_within(rows, [20.0], () => rng.float())
  expect sample.chosen.size == 1 or sample.chosen.size == 2
  expect sample.balances[0].total == 30.0 and sample.balances[0].imbalance.abs() == 10.0
  expect sample == draw_rows(rows, () => same_rng.float())
}

test "features past the end of the list have no limit" (seed: u32) {
  var rng = random.new(seed)
  for count in [3, 1, 0] {
    expect draw_rows_within(three_tens(3), [20.0, 40.0, 60.0][..count], () => rng.float()) succeeds
  }
}

test "a limit of 0 is met if nothing is left to chance" {
  sample = draw_rows_within([row(1.0, [5.0]), row(1.0, [7.0])], [0.0], no_numbers)
  expect sample.chosen == [0, 1]
  expect sample.balances == [Balance { total: 12.0, estimate: 12.0, imbalance: 0.0 }]
  expect draw_rows_within([], [0.0, 0.0], no_numbers)
    == Sample { chosen: [], rounded: [], balances: [] }
}

test "by groups too, a limit of 0 is met if nothing is left to chance" {
  expect draw_groups_within([row(1.0, [5.0]), row(1.0, [7.0])], pairs(2), [0.0], no_numbers).chosen
    == [0, 1]
  expect draw_groups_within([], pairs(0), [0.0, 0.0], no_numbers)
    == GroupedSample<Int> { chosen: [], rounded: [], balances: [], groups: [] }
}

test "by groups, the worst case doesn't grow with their number" {
  var rng = random.new(each(1..=5))
  sample = draw_groups_within(ones_and_threes(), pairs(2002), [12.0], () => rng.float())
  expect sample.groups.size == 1001 and sample.groups.all(group => group.chosen.size == 1)
  expect sample.balances[0].total == 4004.0 and sample.balances[0].imbalance.abs() == 2.0
}

test "by groups, the first features' limits are kept with a hundred features after them" {
  set_time_limit(120s)
  var rng = random.new(2027)
  rows = List.filled_by(600, _ => {
    row(0.5, [0.5] + List.filled_by(100, _ => [1.0, -1.0][rng.below(2)]))
  })

  limits = List.filled_by(101, j => if j == 0 { 2.0 } else { 4.0 * F64(j + 1) })
  for _ in 0..100 {
    sample = draw_groups_within(rows, pairs(600), limits, () => rng.float())
    for feature, balance in sample.balances { expect balance.imbalance.abs() <= limits[feature] }
  }
}

test "with no limit, 50 invoices in proportion to value reproduce the total" (seed: u32) {
  var rng = random.new(seed)
  rows = invoices_in_proportion()
  sample = draw_rows_within(rows, [], () => rng.float())
  expect sample.chosen.size == 50 and sample.balances[0].imbalance.abs() < 1e-6
}

test "a bad random number is refused at once after the limits are accepted" {
  plan = Plan.of(List.filled(2, row(0.5, [1.0])), is_grouped: each(false, true))
  var calls = 0
  expect plan.draw_within([4.0], () => {
    calls += 1
    1.5
  }) fails BadRandomNumber(refusal) and refusal.value == 1.5

  expect calls == 1
}

test "by groups within limits, each function is called once per record, in order" {
  var labelled = List<Size>(), weighed = List<Size>(), measured = List<Size>()
  _ = cube.draw_by_groups_within(
    positions(3),
    i => {
      labelled.push(i)
      i
    },
    i => {
      weighed.push(i)
      0.5
    },
    i => {
      measured.push(i)
      [1.0]
    },
    [4.0],
    () => 0.5,
  )

  expect labelled == [0, 1, 2] and weighed == labelled and measured == labelled
}

// Which limits are too tight.

test "a limit has to cover the largest swing, or two for the second feature, or twice as many" {
  // The swings are 4, 32, 1, 16, 2 and 8.
  rows = [(0.5, 2.0), (0.25, -8.0), (0.5, 0.5), (0.75, 12.0), (0.5, -1.0), (0.5, 4.0)].map(
    ((probability, value)) => row(probability, List.filled(4, value))
  )

  (is_grouped, feature) = (each(false, true), each(0..4))
  plan = Plan.of(rows, is_grouped)
  worst = [[32.0, 48.0, 56.0, 60.0], [48.0, 60.0, 63.0, 63.0]][Int(is_grouped)][feature]
  earlier = List.filled(feature, unlimited)
  expect plan.too_tight(earlier + [worst]) is none
  expect plan.too_tight(earlier + [worst - 1e-9]) == listing(feature, worst - 1e-9, [1])
}

test "a limit isn't too tight just because its caller rounded the sum differently" {
  rows = [0.7, 0.2, 0.1].map(value => row(0.5, [0.0, 0.0, value / 2.0]))
  expect 0.7 + 0.2 + 0.1 < math.exact_sum([0.7, 0.2, 0.1])
  expect Plan.of(rows).too_tight([0.0, 0.0, 0.7 + 0.2 + 0.1]) is none
}

test "a limit may fall short of the worst case by 1e-12 of it, and no more" {
  plan = Plan.of([row(0.5, [5e11])], is_grouped: each(false, true))
  expect plan.too_tight([999_999_999_999.5]) is none
  expect plan.too_tight([999_999_999_998.0]) == listing(0, 999_999_999_998.0, [0])
}

test "a limit of 0 is accepted just when no uncertain record has any of the feature" {
  zero = each(0.0, -0.0)
  rows = [row(1.0, [5.0, 5.0]), row(0.5, [0.0, F64.from_bits(1)])]
  expect Plan.of(rows).too_tight([zero]) is none
    and Plan.of(rows[..1]).too_tight([zero, zero]) is none
  expect Plan.of(rows).too_tight([zero, zero]) == listing(1, 0.0, [1])
}

test "the largest features that are allowed don't overflow" {
  plan = Plan.of(List.filled(2, row(0.5, [1e308 / 4.0])), is_grouped: true)
  expect plan.too_tight([1e308]) is none and plan.too_tight([0.9e308]) is not none
}

test "a limit that no sample meets is too tight" {
  expect Plan.of(three_tens(1)).too_tight([9.0]) == listing(0, 9.0, [0, 1, 2])
}

// The samples that are off by only 4 have both uncertain records, or neither.
test "a limit that only some samples meet is too tight, whatever the random numbers" {
  expect Plan.of(beside_a_certain_million()).too_tight([5.0]) == listing(0, 5.0, [2])
}

test "a certain record doesn't count against a limit, and isn't named" (seed: u32) {
  var rng = random.new(seed)
  sample = draw_rows_within(beside_a_certain_million(), [12.0], () => rng.float())
  expect sample.chosen.has(0) and [4.0, 8.0].has(sample.balances[0].imbalance.abs())
  expect Plan.of(beside_a_certain_million()).too_tight([3.0]) == listing(0, 3.0, [2, 1])
}

// What a refusal names and lists.

test "the most important feature whose limit is too tight is named" {
  expect Plan.of(three_tens(3)).too_tight([unlimited, 5.0, 5.0]) == listing(1, 5.0, [0, 1, 2])
}

test "the first uncertain record with the largest swing in that feature is named" {
  rows = [
    row(1.0, [0.0, 900.0]),
    row(0.9, [50.0, 7.0]),
    row(0.25, [0.0, -2.0]),
    row(0.5, [0.0, 4.0]),
  ]

  expect Plan.of(rows).too_tight([unlimited, 1.0]) == listing(1, 1.0, [2, 3, 1])
  expect Plan.of(rows).too_tight([2.0, 1.0]) == listing(0, 2.0, [1])
}

test "by groups, a limit that's too tight names a record by its place in the whole list" {
  ones = List.filled_by(1001, i => Size(2 * i))
  threes = List.filled_by(1001, i => Size(2 * i + 1))
  plan = Plan { rows: ones_and_threes(), labels: pairs(2002) }
  expect plan.too_tight([1.0]) == listing(0, 1.0, threes + ones)
}

test "a tighter limit lists more records, largest first, with ties in list order" {
  rows = beside_a_certain_thousand()
  expect Plan.of(rows).too_tight([16.0]) is none
  expect Plan.of(rows).too_tight([10.0]) == listing(0, 10.0, [1, 3])
  expect Plan.of(rows).too_tight([9.0]) == listing(0, 9.0, [1, 3, 2])
  expect Plan.of(rows).too_tight([0.0]) == listing(0, 0.0, [1, 3, 2, 0, 4])
}

test "by groups, the limit has to cover two of the records that aren't listed" {
  rows = beside_a_certain_thousand()
  expect Plan.of(rows, is_grouped: true).too_tight([16.0]) == listing(0, 16.0, [1, 3])
  expect Plan.of(rows, is_grouped: true).too_tight([15.0]) == listing(0, 15.0, [1, 3, 2])
}

test "the second feature's limit covers two of the records that aren't listed, or four by groups" {
  rows = [4.0, 9.0, -7.0, 6.0, 8.0, 5.0].map(value => row(0.5, [0.0, value]))
  expect Plan.of(rows).too_tight([0.0, 34.0]) is none
  expect Plan.of(rows).too_tight([0.0, 33.0]) == listing(1, 33.0, [1])

  grouped = Plan { rows, labels: [0, 1, 2, 0, 1, 2] }
  expect grouped.too_tight([0.0, 60.0]) is none
  expect grouped.too_tight([0.0, 44.0]) == listing(1, 44.0, [1, 4])
  expect grouped.too_tight([0.0, 43.0]) == listing(1, 43.0, [1, 4, 2])
}

test "a refusal only lists the records that its own feature needs" {
  var rows = [(10.0, 1.0), (1.0, 7.0), (1.0, 6.0), (1.0, 0.0)].map(((a, b)) => row(0.5, [a, b]))
  expect Plan.of(rows).too_tight([unlimited, 0.0]) == listing(1, 0.0, [1, 2, 0])
  expect Plan.of(rows).too_tight([2.0, 12.0]) == listing(0, 2.0, [0])

  rows[0].probability = 1.0
  expect Plan.of(rows).too_tight([2.0, 12.0]) == listing(1, 12.0, [1])

  rows[1].probability = 1.0
  expect Plan.of(rows).too_tight([2.0, 12.0]) is none
}

test "a huge record that's listed doesn't hide the small ones after it" {
  rows = [1e18, 3.0, 2.0].map(value => row(0.5, [value]))
  expect Plan.of(rows, is_grouped: true).too_tight([10.0]) == listing(0, 10.0, [0])
  expect Plan.of(rows, is_grouped: true).too_tight([9.0]) == listing(0, 9.0, [0, 1])
}

test "a refusal may list every record, and its message only gives the count" {
  refusal =
    Plan.of(invoices_in_proportion()).too_tight([14_775.0]) else panic("the limit was accepted")
  expect refusal.to_make_certain.sorted() == positions(5000)
  expect "{refusal}"
    == "feature 0 can't be kept within 14775: "
      + "5000 of the records would have to be made certain, starting with record 26"
}

expect "{LimitTooTight { feature: 1, limit: 2.5, record: 7, to_make_certain: [7, 4, 9] }}"
  == "feature 1 can't be kept within 2.5: "
    + "3 of the records would have to be made certain, starting with record 7"

// Bad limits.

test "a bad limit is refused after any bad record, and before any random number is used" {
  cases: List<(List<F64>, Size)> = [([-1.0], 0), ([F64.nan()], 0), ([20.0, 20.0], 1)]
  (limits, position) = cases[each(0..3)]
  var rows = three_tens(1)
  expect draw_rows_within(rows, limits, no_numbers) fails BadLimit(refusal)
    and refusal.position == position

  rows[1].probability = 0.0
  expect draw_rows_within(rows, limits, no_numbers) fails Invalid.probability(1)
}

test "the first bad limit is refused, even after one that's too tight" {
  bad = each(-1.0, -F64.from_bits(1), -unlimited, F64.nan())
  rows = [row(0.5, [1.0, 1.0, 1.0])]
  (twice_bad, too_many) = ([0.0, bad, bad, 9.0], [0.0, 9.0, 9.0, 9.0, bad])
  expect draw_rows_within(rows, twice_bad, no_numbers) fails BadLimit { position: 1 }
  expect draw_rows_within(rows, too_many, no_numbers) fails BadLimit { position: 3 }
}

test "a limit needs a feature to match, unless there are no records" {
  limit = each(0.0, 9.0, unlimited)
  expect draw_rows_within([row(1.0, [])], [limit], no_numbers) fails BadLimit { position: 0 }
  expect draw_rows_within([], [limit, limit], no_numbers) succeeds
  expect draw_rows_within([], [limit, -1.0], no_numbers) fails BadLimit { position: 1 }
}

fn draw_unlabelled(rows: [Row], limits: [F64]) {
  _ = cube.draw_by_groups_within(
    rows,
    _ => no_label(),
    row => row.probability,
    row => row.features,
    limits,
    no_numbers,
  )
}

test "by groups, records and limits are refused before any label or random number" {
  var rows = three_tens(1)
  expect draw_unlabelled(rows, [each(-1.0, F64.nan())]) fails BadLimit { position: 0 }
  expect draw_unlabelled(rows, [20.0, 20.0]) fails BadLimit { position: 1 }
  expect draw_unlabelled(rows, [9.0]) fails LimitTooTight { feature: 0, record: 0, .. }

  rows[1].probability = 0.0
  expect draw_unlabelled(rows, [-1.0]) fails Invalid.probability(1)
}

expect "{BadLimit { position: 2 }}"
  == "limit 2 has to be a number that's at least 0, with a feature to match"
