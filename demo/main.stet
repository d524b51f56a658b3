// An auditor picks 100 of 2,000 invoices, balanced on region and value, and compares the result
// with a simple random sample of the same size.
import cube
import random

type Region = north | south | west

data Invoice { dollars: F64, region: Region }

const invoice_count = 2000
const sample_size = 100
const probability = F64(sample_size) / F64(invoice_count)
const feature_names: List<Text> = ["invoices", "north", "south", "dollars"]

// Most important first. Since the probabilities are equal, counting the invoices fixes the sample's
// size. The west needs no feature, as it's whatever the other regions leave.
fn features(invoice: Invoice) -> List<F64> {
  [1.0, flag(invoice.region == :north), flag(invoice.region == :south), invoice.dollars]
}

fn flag(is_set: Bool) -> F64 {
  if is_set { 1.0 } else { 0.0 }
}

fn made_up_invoices(edit rng: random.Rng) -> List<Invoice> {
  List.filled_by(invoice_count, i => Invoice {
    dollars: (6.0 + 0.5 * rng.normal()).exp().round(),
    region: if i < 1000 { :north } else if i < 1600 { :south } else { :west },
  })
}

fn print_row(name: Str, cells: [Text]) {
  Console.print(name.pad_end(10) + cells.map(cell => cell.pad_start(15)).join(""))
}

fn main() {
  var rng = random.new(2027)
  invoices = made_up_invoices(edit rng)
  sample = cube.draw(invoices, _ => probability, features, () => rng.float())
  simple_sample = rng.sample(invoices, sample_size)

  Console.print("Chose {sample.chosen.size} invoices, starting with {sample.chosen.first_items(5)}")
  print_row("", ["true total", "balanced error", "simple error"])
  for i, balance in sample.balances {
    simple_estimate = simple_sample.sum(invoice => features(invoice)[i] / probability)
    numbers = [balance.total, balance.imbalance, simple_estimate - balance.total]
    print_row(feature_names[i], numbers.map(number => number.to_fixed(0)))
  }
}
