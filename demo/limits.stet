// An auditor needs the total value to within 10%, in a ledger with a few large invoices.
import cube { LimitTooTight }
import random

data Invoice { dollars: F64, probability: F64 }

fn main() {
  var invoices = List.filled_by(5000, i => Invoice {
    dollars: if i % 2000 == 7 { 60_000.0 } else { F64(100 + i % 400) },
    probability: 0.05,
  })

  var rng = random.new(Random.bytes(8).load_le64(0))
  limit = 0.1 * invoices.sum(invoice => invoice.dollars)
  loop {
    sample = cube.draw_within(
      invoices,
      invoice => invoice.probability,
      invoice => [invoice.probability, invoice.dollars],
      [F64.infinity(), limit],  // The size has no limit, and the value has one.
      () => rng.float(),
    ) catch LimitTooTight(refusal) {
      Console.print("The limit needs {refusal.to_make_certain.size} more invoices to be certain")
      for record in refusal.to_make_certain { invoices[record].probability = 1.0 }
      continue
    }

    Console.print("Off by {sample.balances[1].imbalance}, with a limit of {limit}")
    return
  }
}
