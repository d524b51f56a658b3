// Draws from large populations, to check that rounding errors don't build up and that time grows
// linearly.
import cube { Sample }
import random
import /tests/support/draws { draw_rows }
import /tests/support/rows { Row, rounding_bound }
import /tests/support/scripts { best_of, check }

// The kinds of population. In each, the first feature is the probability.
type Shape =
  | dense   // Even probabilities, and features between 0 and 1.
  | uneven  // Probabilities that are down to 1e-12 from 0 or from 1.
  | half_certain
  | flags     // Features that are mostly zero. Only a few records have the last flags.
  | repeated  // Features that repeat or nearly repeat each other, or are always zero.
  | outliers

const even_probability = 0.1

fn made_up_record(shape: Shape, feature_count: Size, edit rng: random.Rng) -> Row {
  small = 0.9 * 10.0.pow(-12.0 * rng.float())
  probability = match shape {
    :uneven => if rng.chance(0.5) { small } else { 1.0 - small }
    :half_certain => if rng.chance(0.5) { 1.0 } else { even_probability }
    :dense | :flags | :repeated | :outliers => even_probability
  }

  var flag = 1
  while rng.chance(0.2) { flag += 1 }
  common = rng.float()
  features = List.filled_by(feature_count, i => {
    if i == 0 { return probability }
    match shape {
      :dense | :uneven | :half_certain => rng.float()
      :flags => if i == flag { probability } else { 0.0 }
      :repeated => [0.0, common, 3.0 * common - probability, common + 1e-12 * rng.normal()][i % 4]
      :outliers => rng.normal() * if rng.chance(1e-4) { 10.0.powi(rng.between(3, 15)) } else { 1.0 }
    }
  })

  Row { probability, features }
}

// The first feature answers for one rounded record, the second for two, and so on.
fn check_balance(records: [Row], sample: Sample) {
  for feature, balance in sample.balances {
    rounding = rounding_bound(records, sample.rounded, feature, feature + 1)
    float_error = 1e-10 * records.sum(record => record.features[feature].abs())
    check(
      balance.imbalance.abs() <= rounding + float_error,
      "feature {feature} is off by {balance.imbalance}",
    )
  }

  share = records.sum(record => record.probability)
  check((F64(sample.chosen.size) - share).abs() < 1.0, "{sample.chosen.size} records were chosen")
}

// The sample's size is whole, and no rounded record moves a total by over 10.
fn check_dense(count: Size, sample: Sample) {
  check(sample.chosen.size * 10 == count, "{sample.chosen.size} records were chosen")
  for feature, balance in sample.balances {
    check(
      balance.imbalance.abs() <= F64(feature + 1) / even_probability,
      "feature {feature} is off by {balance.imbalance}",
    )
  }
}

// Returns the seconds that the better of two draws takes.
fn best_time(shape: Shape, count: Size, feature_count: Size) -> F64 {
  var rng = random.new(count)
  records = List.filled_by(count, _ => made_up_record(shape, feature_count, edit rng))
  best_of(2, () => seconds_to_draw(shape, records, edit rng))
}

fn seconds_to_draw(shape: Shape, records: [Row], edit rng: random.Rng) -> F64 {
  start = Clock.monotonic()
  sample = draw_rows(records, () => rng.float())
  elapsed = Clock.monotonic() - start
  Console.print("{shape.name}: {records.size} × {sample.balances.size} took {elapsed}")

  check_balance(records, sample)
  if shape == :dense { check_dense(records.size, sample) }
  elapsed.float_seconds()
}

fn main() {
  for shape in Shape.all {
    _ = best_time(shape, 5000, 100)

    // Linear growth would give a ratio of 20, and quadratic growth 400.
    (few, many) = (best_time(shape, 50_000, 10), best_time(shape, 1_000_000, 10))
    check(many <= 80.0 * few, "time grew faster than the records for {shape.name}")
  }

  // A test runner may have a feature for each line that its cases cover. Here too, linear growth
  // would give a ratio of 20, and quadratic growth 400.
  (few, many) = (best_time(:dense, 20, 500), best_time(:dense, 20, 10_000))
  check(many <= 150.0 * few, "time grew much faster than the features")
}
