// An auditor picks 10% of each branch's invoices, balanced on value within each branch and overall.
import cube
import random

data Invoice { branch: Text, dollars: F64 }

fn main() {
  branches: List<Text> = ["Leeds", "York", "Hull"]
  invoices = List.filled_by(1000, i => Invoice { branch: branches[i % 3], dollars: F64(100 + i) })
  var rng = random.new(Random.bytes(8).load_le64(0))

  sample = cube.draw_by_groups(
    invoices,
    invoice => invoice.branch,  // Each record's label.
    _ => 0.1,
    invoice => [0.1, invoice.dollars],  // The probability comes first, to fix the whole size too.
    () => rng.float(),
  )

  Console.print("Chose {sample.chosen.size} invoices, off by {sample.balances[1].imbalance}")
  for group in sample.groups {
    off_by = group.balances[1].imbalance
    Console.print("{group.label}: {group.chosen.size} of {group.record_count}, off by {off_by}")
  }
}
