// Draws by groups from large populations, to check that rounding errors don't build up and that
// time grows linearly, however many groups there are.
import cube { Balance, GroupedSample }
import random
import /tests/support/draws { draw_groups }
import /tests/support/rows { Row, rounding_bound }
import /tests/support/scripts { best_of, check }

// The kinds of population. In each, record i's label is i modulo the number of groups.
type Shape =
  | even      // Probabilities of 0.2, and three varied features.
  | uneven    // Probabilities that are down to 1e-12 from 0 or from 1, and are the first feature.
  | outliers  // Any probabilities, which are the first feature. The others have rare, huge values.

fn made_up_record(shape: Shape, edit rng: random.Rng) -> Row {
  small = 0.9 * 10.0.pow(-12.0 * rng.float())
  probability = match shape {
    :even => 0.2
    :uneven => if rng.chance(0.5) { small } else { 1.0 - small }
    :outliers => 0.01 + 0.98 * rng.float()
  }

  is_outlier = shape == :outliers and rng.chance(1e-4)
  scale = if is_outlier { 10.0.powi(rng.between(3, 15)) } else { 1.0 }
  first = if shape == :even { rng.float() } else { probability }
  Row { probability, features: [first, scale * rng.normal(), rng.normal().exp()] }
}

// Whether the imbalance is explained by this many of the rounded records.
fn is_explained(
  records: [Row],
  feature: Size,
  balance: Balance,
  magnitude: F64,
  rounded: [Size],
  allowance: Size,
) -> Bool {
  balance.imbalance.abs()
    <= rounding_bound(records, rounded, feature, allowance) + 1e-10 * magnitude
}

fn check_sample(shape: Shape, records: [Row], group_count: Size, sample: GroupedSample<Int>) {
  check(sample.groups.size == group_count, "a group is missing")
  check(sample.rounded.size <= 6, "too many records were rounded")
  for group in sample.groups {
    size = F64(group.chosen.size)
    check(group.share.floor() <= size <= group.share.ceil(), "a group missed its share")
    check(shape != :even or (size - 0.2 * F64(group.record_count)).abs() < 0.9, "a share is wrong")
    check(group.rounded.size <= 4, "too many of a group's records were rounded")
  }

  for feature, balance in sample.balances {
    var magnitudes = List.filled(group_count, 0.0)
    for i, record in records {
      magnitudes[i % group_count] += record.features[feature].abs()
    }

    check(
      is_explained(records, feature, balance, magnitudes.sum(), sample.rounded, 2 * (feature + 1)),
      "feature {feature} is off by {balance.imbalance}",
    )

    for i, group in sample.groups {
      check(
        is_explained(records, feature, group.balances[feature], magnitudes[i], group.rounded, 4),
        "a group's total is off",
      )
    }
  }

  share = sample.balances[0].total
  is_fixed = share.floor() <= F64(sample.chosen.size) <= share.ceil()
  check(shape == :even or is_fixed, "{sample.chosen.size} records were chosen")
}

fn seconds_to_draw(shape: Shape, count: Size, group_count: Size) -> F64 {
  var rng = random.new(count + group_count)
  records = List.filled_by(count, _ => made_up_record(shape, edit rng))
  labels = List.filled_by(count, i => i % group_count)
  start = Clock.monotonic()
  sample = draw_groups(records, labels, () => rng.float())
  elapsed = Clock.monotonic() - start
  Console.print("{shape.name}: {count} records in {group_count} groups took {elapsed}")
  check_sample(shape, records, group_count, sample)
  elapsed.float_seconds()
}

fn takes_under(seconds: F64, shape: Shape, count: Size, group_count: Size) -> Bool {
  best_of(2, () => seconds_to_draw(shape, count, group_count), good_enough: seconds) < seconds
}

fn main() {
  check(takes_under(10.0, :even, 1_000_000, 100_000), "a million records took over ten seconds")

  // Linear growth would give a ratio of 20, and quadratic growth 400.
  for shape in Shape.all {
    for group_size in [1, 10, 500_000] {
      few = seconds_to_draw(shape, 25_000, 25_000.ceil_div(group_size))
      check(
        takes_under(80.0 * few, shape, 500_000, 500_000 / group_size),
        "time grew faster than the records for {shape.name}",
      )
    }
  }
}
