// Examples of drawing within limits, through the public interface alone.
import cube { BadLimit, Balance, GroupedSample, Invalid, LimitTooTight, Sample }
import random
import ./support/draws {
  Plan, draw_groups_within, draw_rows, draw_rows_within, no_label, no_numbers, unlimited,
}
import ./support/rows { Row, row }

fn three_tens(feature_count: Size) -> List<Row> {
  List.filled(3, row(0.5, List.filled(feature_count, 10.0)))
}

test "a generous limit gives the sample that no limit does" (seed: u32) {
  var rng = random.new(seed), same_rng = random.new(seed)
  rows = three_tens(1)
  sample = draw_rows_within(rows, [20.0], () => rng.float())
  expect sample.chosen.size == 1 or sample.chosen.size == 2
  expect sample.balances[0].total == 30.0 and sample.balances[0].imbalance.abs() == 10.0
  expect sample == draw_rows(rows, () => same_rng.float())
}

test "a limit that no sample meets is too tight" {
  expect Plan.of(three_tens(1)).too_tight([9.0])
    == LimitTooTight { feature: 0, limit: 9.0, record: 0, to_make_certain: [0, 1, 2] }
}

fn beside_a_certain_million() -> List<Row> { [row(1.0, [1e6]), row(0.5, [2.0]), row(0.5, [-6.0])] }

test "a certain record doesn't count against a limit, and isn't named" (seed: u32) {
  var rng = random.new(seed)
  sample = draw_rows_within(beside_a_certain_million(), [12.0], () => rng.float())
  expect sample.chosen.has(0) and [4.0, 8.0].has(sample.balances[0].imbalance.abs())
  expect Plan.of(beside_a_certain_million()).too_tight([3.0])
    == LimitTooTight { feature: 0, limit: 3.0, record: 2, to_make_certain: [2, 1] }
}

// The samples that are off by only 4 have both uncertain records, or neither.
test "a limit that only some samples meet is too tight, whatever the random numbers" {
  expect Plan.of(beside_a_certain_million()).too_tight([5.0])
    == LimitTooTight { feature: 0, limit: 5.0, record: 2, to_make_certain: [2] }
}

test "the most important feature whose limit is too tight is named" {
  expect Plan.of(three_tens(3)).too_tight([unlimited, 5.0, 5.0])
    == LimitTooTight { feature: 1, limit: 5.0, record: 0, to_make_certain: [0, 1, 2] }
}

test "features past the end of the list have no limit" (seed: u32) {
  var rng = random.new(seed)
  for count in [3, 1, 0] {
    expect draw_rows_within(three_tens(3), [20.0, 40.0, 60.0][..count], () => rng.float()) succeeds
  }
}

test "a limit of 0 is met if nothing is left to chance" {
  sample = draw_rows_within([row(1.0, [5.0]), row(1.0, [7.0])], [0.0], no_numbers)
  expect sample.chosen == [0, 1]
  expect sample.balances == [Balance { total: 12.0, estimate: 12.0, imbalance: 0.0 }]
  expect draw_rows_within([], [0.0, 0.0], no_numbers)
    == Sample { chosen: [], rounded: [], balances: [] }
}

test "a bad limit is refused after any bad record, and before any random number is used" {
  cases: List<(List<F64>, Size)> = [([-1.0], 0), ([F64.nan()], 0), ([20.0, 20.0], 1)]
  (limits, position) = cases[each(0..3)]
  var rows = three_tens(1)
  expect draw_rows_within(rows, limits, no_numbers) fails BadLimit(refusal)
    and refusal.position == position

  rows[1].probability = 0.0
  expect draw_rows_within(rows, limits, no_numbers) fails Invalid.probability(1)
}

// Labels that put each pair of rows in a group.
fn pairs(count: Size) -> List<Int> { List.filled_by(count, i => i / 2) }

fn ones_and_threes() -> List<Row> { List.filled_by(2002, i => row(0.5, [[1.0, 3.0][i % 2]])) }

test "by groups, a generous limit doesn't grow with their number" {
  var rng = random.new(each(1..=5))
  sample = draw_groups_within(ones_and_threes(), pairs(2002), [12.0], () => rng.float())
  expect sample.groups.size == 1001 and sample.groups.all(group => group.chosen.size == 1)
  expect sample.balances[0].total == 4004.0 and sample.balances[0].imbalance.abs() == 2.0
}

test "by groups, a limit that's too tight names a record by its place in the whole list" {
  ones = List.filled_by(1001, i => Size(2 * i))
  threes = List.filled_by(1001, i => Size(2 * i + 1))
  expect draw_groups_within(ones_and_threes(), pairs(2002), [1.0], no_numbers) fails LimitTooTight(
    refusal
  )
    and refusal
      == LimitTooTight { feature: 0, limit: 1.0, record: 1, to_make_certain: threes + ones }
}

test "by groups too, a limit of 0 is met if nothing is left to chance" {
  expect draw_groups_within([row(1.0, [5.0]), row(1.0, [7.0])], pairs(2), [0.0], no_numbers).chosen
    == [0, 1]
  expect draw_groups_within([], pairs(0), [0.0, 0.0], no_numbers)
    == GroupedSample<Int> { chosen: [], rounded: [], balances: [], groups: [] }
}

test "by groups, the first features' limits are kept with a hundred features after them" {
  set_time_limit(120s)
  var rng = random.new(2027)
  rows = List.filled_by(600, _ => {
    row(0.5, [0.5] + List.filled_by(100, _ => [1.0, -1.0][rng.below(2)]))
  })

  limits = List.filled_by(101, j => if j == 0 { 2.0 } else { 4.0 * F64(j + 1) })
  for _ in 0..100 {
    for feature, balance in draw_groups_within(
      rows,
      pairs(600),
      limits,
      () => rng.float(),
    ).balances {
      expect balance.imbalance.abs() <= limits[feature]
    }
  }
}

fn draw_unlabelled(rows: [Row], limits: [F64]) {
  _ = cube.draw_by_groups_within(
    rows,
    _ => no_label(),
    one => one.probability,
    one => one.features,
    limits,
    no_numbers,
  )
}

test "by groups, records and limits are refused before any label or random number" {
  var rows = three_tens(1)
  expect draw_unlabelled(rows, [each(-1.0, F64.nan())]) fails BadLimit { position: 0 }
  expect draw_unlabelled(rows, [20.0, 20.0]) fails BadLimit { position: 1 }
  expect draw_unlabelled(rows, [9.0]) fails LimitTooTight { feature: 0, record: 0, .. }

  rows[1].probability = 0.0
  expect draw_unlabelled(rows, [-1.0]) fails Invalid.probability(1)
}
