// Has limits refused for a million records, to check that one refusal is enough, and that it takes
// seconds at most however many records it lists.
import cube { LimitTooTight }
import random

const count = 1_000_000
const unlimited = F64.infinity()

data Record { probability: F64, features: List<F64> }

// Returns none if the draw gives a sample.
fn refusal_of(records: [Record], limits: [F64], is_grouped: Bool) -> LimitTooTight? {
  var rng = random.new(2027)
  if is_grouped {
    _ = cube.draw_by_groups_within(
      records,
      _ => 0,
      record => record.probability,
      record => record.features,
      limits,
      () => rng.float(),
    ) catch LimitTooTight(refusal) {
      return refusal
    }
  } else {
    _ = cube.draw_within(
      records,
      record => record.probability,
      record => record.features,
      limits,
      () => rng.float(),
    ) catch LimitTooTight(refusal) {
      return refusal
    }
  }

  none
}

// Follows the advice of a refusal, and returns the records that it listed.
fn meet_limit(title: Str, values: [F64], limit: F64, is_grouped: Bool) -> List<Size> {
  var records = values.map(value => Record { probability: 0.001, features: [0.001, value] })
  limits = [unlimited, limit]
  start = Clock.monotonic()
  refusal = refusal_of(records, limits, is_grouped) else panic("the limit was accepted")
  elapsed = Clock.monotonic() - start
  listed = refusal.to_make_certain
  way = if is_grouped { "by groups" } else { "without groups" }
  Console.print("{title}, {way}: listed {listed.size} in {elapsed}")
  if elapsed > 10s { panic("the refusal was too slow") }

  for record in listed { records[record].probability = 1.0 }
  if refusal_of(records, limits, is_grouped) is not none { panic("one refusal wasn't enough") }
  listed
}

fn main() {
  var rng = random.new(2027)
  invoices = List.filled_by(count, i => if i % 200 == 7 { 60_000.0 } else { F64(100 + i % 400) })
  shuffled = List.filled_by(count, _ => rng.float())
  rising = List.filled_by(count, i => F64(i + 1))
  tied = List.filled(count, 1.0)
  all = List.filled_by(count, i => Size(i))
  for is_grouped in [false, true] {
    large = meet_limit("invoices", invoices, 0.1 * invoices.sum(), is_grouped)
    if large != all.filter(i => i % 200 == 7) { panic("it should list just the large invoices") }

    _ = meet_limit("shuffled", shuffled, 500.0, is_grouped)
    if meet_limit("rising", rising, 0.0, is_grouped) != all.reversed() {
      panic("the largest should come first")
    }

    if meet_limit("tied", tied, 0.0, is_grouped) != all { panic("ties should be in list order") }
  }
}
