// Examples of the records that a refusal lists, through the public interface alone.
import cube { LimitTooTight }
import random
import ./support/draws { Plan, draw_rows_within, unlimited }
import ./support/rows { Row, positions, row }

fn listing(feature: Size, limit: F64, records: [Size]) -> LimitTooTight {
  LimitTooTight { feature, limit, record: records[0], to_make_certain: records }
}

fn beside_a_certain_thousand() -> List<Row> {
  [3.0, -8.0, 5.0, 8.0, 1.0].map(value => row(0.5, [value])) + [row(1.0, [1000.0])]
}

test "a tighter limit lists more records, largest first, with ties in list order" {
  rows = beside_a_certain_thousand()
  expect Plan.of(rows).too_tight([16.0]) is none
  expect Plan.of(rows).too_tight([10.0]) == listing(0, 10.0, [1, 3])
  expect Plan.of(rows).too_tight([9.0]) == listing(0, 9.0, [1, 3, 2])
  expect Plan.of(rows).too_tight([0.0]) == listing(0, 0.0, [1, 3, 2, 0, 4])
}

test "by groups, the limit has to cover two of the records that aren't listed" {
  rows = beside_a_certain_thousand()
  expect Plan.of(rows, is_grouped: true).too_tight([16.0]) == listing(0, 16.0, [1, 3])
  expect Plan.of(rows, is_grouped: true).too_tight([15.0]) == listing(0, 15.0, [1, 3, 2])
}

test "a refusal only lists the records that its own feature needs" {
  var rows = [(10.0, 1.0), (1.0, 7.0), (1.0, 6.0), (1.0, 0.0)].map(((a, b)) => row(0.5, [a, b]))
  expect Plan.of(rows).too_tight([unlimited, 0.0]) == listing(1, 0.0, [1, 2, 0])
  expect Plan.of(rows).too_tight([2.0, 12.0]) == listing(0, 2.0, [0])

  rows[0].probability = 1.0
  expect Plan.of(rows).too_tight([2.0, 12.0]) == listing(1, 12.0, [1])

  rows[1].probability = 1.0
  expect Plan.of(rows).too_tight([2.0, 12.0]) is none
}

test "a huge record that's listed doesn't hide the small ones after it" {
  rows = [1e18, 3.0, 2.0].map(value => row(0.5, [value]))
  expect Plan.of(rows, is_grouped: true).too_tight([10.0]) == listing(0, 10.0, [0])
  expect Plan.of(rows, is_grouped: true).too_tight([9.0]) == listing(0, 9.0, [0, 1])
}

fn invoices_in_proportion() -> List<Row> {
  values = List.filled_by(5000, i => F64(100 + i % 400))
  values.map(value => row(50.0 * value / 1_477_500.0, [value]))
}

test "a refusal may list every record, and its message only gives the count" {
  refusal = Plan.of(invoices_in_proportion()).too_tight([14_775.0]) else panic("it isn't generous")
  expect refusal.to_make_certain.sorted() == positions(5000)
  expect "{refusal}"
    == "feature 0 can't be kept within 14775: "
      + "5000 of the records would have to be made certain, starting with record 26"
}

test "with no limit, those invoices give a sample of 50 that reproduces the total" (seed: u32) {
  var rng = random.new(seed)
  rows = invoices_in_proportion()
  sample = draw_rows_within(rows, [], () => rng.float())
  expect sample.chosen.size == 50 and sample.balances[0].imbalance.abs() < 1e-6
}
