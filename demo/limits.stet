// An auditor needs the total value to within 10%, in a ledger with a few large invoices.
import cube { LimitTooTight }
import random

data Invoice { dollars: F64, probability: F64 }

fn main() {
  var invoices = List.filled_by(5000, i => Invoice {
    dollars: if i % 2000 == 7 { 60_000.0 } else { F64(100 + i % 400) },
    probability: 0.05,
  })

  audit(edit invoices, limit: 0.1 * invoices.sum(invoice => invoice.dollars))
}

fn audit(edit invoices: [Invoice], limit: F64) {
  var rng = random.new(Random.bytes(8).load_le64(0))
  loop {
    sample = cube.draw_within(
      invoices,
      invoice => invoice.probability,
      invoice => [invoice.probability, invoice.dollars],
      [F64.infinity(), limit],  // The size has no limit, and the value has one.
      () => rng.float(),
    ) catch LimitTooTight(refusal) {
      needed = refusal.to_make_certain.size
      Console.print("The limit needs {needed} more invoices to be certain")
      if needed > invoices.size / 10 {  // Decide for yourself how many you can afford.
        Console.print("That's too many to audit, so think again about the limit")
        return
      }

      for record in refusal.to_make_certain { invoices[record].probability = 1.0 }
      continue
    }

    Console.print("Off by {sample.balances[1].imbalance}, with a limit of {limit}")
    return
  }
}
