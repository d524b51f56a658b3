// Draws from large populations, to check that rounding errors don't build up and that time grows
// linearly.
import cube { Sample }
import random
import /tests/support/draws { draw_rows }
import /tests/support/rows { Row, rounding_bound }

data Disappointment { reason: Text }

Disappointment is Shown {
  fn text(self) -> Text { @reason }
}

// The kinds of population. In each, the first feature is the probability.
type Shape =
  | dense   // Even probabilities, and features between 0 and 1.
  | uneven  // Probabilities that are down to 1e-12 from 0 or from 1.
  | half_certain
  | groups    // Features that are mostly zero. The last groups have only a few members.
  | repeated  // Features that repeat or nearly repeat each other, or are always zero.
  | outliers

const even_probability = 0.1

fn made_up_record(shape: Shape, feature_count: Size, edit rng: random.Rng) -> Row {
  small = 0.9 * 10.0.pow(-12.0 * rng.float())
  probability = match shape {
    :uneven => if rng.chance(0.5) { small } else { 1.0 - small }
    :half_certain => if rng.chance(0.5) { 1.0 } else { even_probability }
    :dense | :groups | :repeated | :outliers => even_probability
  }

  var group = 1
  while rng.chance(0.2) { group += 1 }
  common = rng.float()
  features = List.filled_by(feature_count, i => {
    if i == 0 { return probability }
    match shape {
      :dense | :uneven | :half_certain => rng.float()
      :groups => if i == group { probability } else { 0.0 }
      :repeated => [0.0, common, 3.0 * common - probability, common + 1e-12 * rng.normal()][i % 4]
      :outliers => rng.normal() * if rng.chance(1e-4) { 10.0.powi(rng.between(3, 15)) } else { 1.0 }
    }
  })

  Row { probability, features }
}

// The first feature answers for one rounded record, the second for two, and so on.
fn check_balance(records: [Row], sample: Sample) {
  for feature, balance in sample.balances {
    rounding = rounding_bound(records, sample.rounded, feature, feature + 1)
    float_error = 1e-10 * records.sum(record => record.features[feature].abs())
    if not (balance.imbalance.abs() <= rounding + float_error) {
      fail Disappointment { reason: "feature {feature} is off by {balance.imbalance}" }
    }
  }

  if not ((F64(sample.chosen.size) - records.sum(record => record.probability)).abs() < 1.0) {
    fail Disappointment { reason: "{sample.chosen.size} records were chosen" }
  }
}

// The sample's size is whole, and no rounded record moves a total by over 10.
fn check_dense(count: Size, sample: Sample) {
  if sample.chosen.size * 10 != count {
    fail Disappointment { reason: "{sample.chosen.size} records were chosen" }
  }

  for feature, balance in sample.balances {
    if not (balance.imbalance.abs() <= F64(feature + 1) / even_probability) {
      fail Disappointment { reason: "feature {feature} is off by {balance.imbalance}" }
    }
  }
}

// Takes the better of two runs, in case the machine was busy.
fn best_time(shape: Shape, count: Size, feature_count: Size) -> Duration {
  var rng = random.new(count)
  records = List.filled_by(count, _ => made_up_record(shape, feature_count, edit rng))
  min(timed_draw(shape, records, edit rng), timed_draw(shape, records, edit rng))
}

fn timed_draw(shape: Shape, records: [Row], edit rng: random.Rng) -> Duration {
  start = Clock.monotonic()
  sample = draw_rows(records, () => rng.float())
  elapsed = Clock.monotonic() - start
  Console.print("{shape.name}: {records.size} × {sample.balances.size} took {elapsed}")

  check_balance(records, sample)
  if shape == :dense { check_dense(records.size, sample) }
  elapsed
}

fn main() {
  for shape in Shape.all {
    _ = best_time(shape, 5000, 100)

    // Linear growth would give a ratio of 20, and quadratic growth 400.
    if best_time(shape, 50_000, 10) * 80 < best_time(shape, 1_000_000, 10) {
      fail Disappointment { reason: "time grew faster than the records for {shape.name}" }
    }
  }

  // A test runner may have a feature for each line that its cases cover. Here too, linear growth
  // would give a ratio of 20, and quadratic growth 400.
  if best_time(:dense, 20, 500) * 150 < best_time(:dense, 20, 10_000) {
    fail Disappointment { reason: "time grew much faster than the features" }
  }
}
