// Has limits refused for a million records, to check that one refusal is enough, and that it takes
// seconds at most however many records it lists.
import random
import /tests/support/draws { Plan, unlimited }
import /tests/support/rows { positions, row }
import /tests/support/scripts { check }

const count = 1_000_000

// Follows the advice of a refusal, and returns the records that it listed.
fn meet_limit(title: Str, values: [F64], limit: F64, is_grouped: Bool) -> List<Size> {
  var plan = Plan.of(values.map(value => row(0.001, [0.001, value])), is_grouped)
  limits = [unlimited, limit]
  start = Clock.monotonic()
  refusal = plan.too_tight(limits) else panic("the limit was accepted")
  elapsed = Clock.monotonic() - start
  listed = refusal.to_make_certain
  way = if is_grouped { "by groups" } else { "without groups" }
  Console.print("{title}, {way}: listed {listed.size} in {elapsed}")
  check(elapsed <= 10s, "the refusal was too slow")

  for record in listed { plan.rows[record].probability = 1.0 }
  check(plan.too_tight(limits) is none, "one refusal wasn't enough")
  listed
}

fn main() {
  var rng = random.new(2027)
  invoices = List.filled_by(count, i => if i % 200 == 7 { 60_000.0 } else { F64(100 + i % 400) })
  shuffled = List.filled_by(count, _ => rng.float())
  rising = List.filled_by(count, i => F64(i + 1))
  tied = List.filled(count, 1.0)
  all = positions(count)
  for is_grouped in [false, true] {
    large = meet_limit("invoices", invoices, 0.1 * invoices.sum(), is_grouped)
    check(large == all.filter(i => i % 200 == 7), "it should list just the large invoices")

    _ = meet_limit("shuffled", shuffled, 500.0, is_grouped)
    by_size = meet_limit("rising", rising, 0.0, is_grouped)
    check(by_size == all.reversed(), "the largest should come first")
    check(meet_limit("tied", tied, 0.0, is_grouped) == all, "ties should be in list order")
  }
}
