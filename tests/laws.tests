// The spec's laws, tested through the public interface alone.
import cube { Sample }
import random
import ../src/fixtures { almost_one, any_rows, awkward_rows, tied_rows, vanishing_rows }
import ./support/draws { draw_rows }
import ./support/expectations { expect_balanced, expect_share }
import ./support/rows { Row, positions, row }

type FeatureCount = Int where 0 <= it <= 6

// The first feature answers for one rounded record, the second for two, and so on.
fn expect_laws(rows: [Row], sample: Sample) {
  all = positions(rows.size)
  expect sample.rounded.size <= rows[0].features.size
  expect_balanced(rows, all, sample.chosen, sample.rounded, sample.balances, i => i + 1)
}

test "totals are reproduced apart from one rounded record per feature" (
  seed: u32,
  count: u8,
  feature_count: FeatureCount,
  has_ties: Bool,
) {
  var rng = random.new(seed)
  uncertain = if has_ties {
    tied_rows(edit rng, count, feature_count)
  } else {
    awkward_rows(edit rng, count, feature_count)
  }

  rows = [row(1.0, List.filled(feature_count, 3.0))] + uncertain
  expect_laws(rows, draw_rows(rows, () => rng.float()))
}

test "the totals don't depend on the random numbers being any good" (
  seed: u32,
  feature_count: FeatureCount,
) {
  var rng = random.new(seed)
  rows = tied_rows(edit rng, 40, feature_count)
  for number in [0.0, 0.5, almost_one] { expect_laws(rows, draw_rows(rows, () => number)) }
}

test "there may be more features than records" (seed: u32) {
  var rng = random.new(seed)
  rows = awkward_rows(edit rng, 5, 20)
  expect_laws(rows, draw_rows(rows, () => rng.float()))
}

test "with the probability as the first feature, the sample's size is fixed" (seed: u32) {
  var rng = random.new(seed)
  sizes = List.filled_by(60, _ => 1.0 + rng.float())
  rows = sizes.map(size => {
    probability = 12.0 * size / sizes.sum()
    row(probability, [probability, rng.normal(), rng.normal().powi(9)])
  })

  expect draw_rows(rows, () => rng.float()).chosen.size == 12
}

test "each group gets its exact share, even if the groups repeat the first feature" (seed: u32) {
  var rng = random.new(seed)
  shares = [0.1, 0.2, 0.7]
  rows = List.filled_by(90, record => {
    probability = shares[record % 3]
    groups = List.filled_by(3, group => if record % 3 == group { probability } else { 0.0 })
    row(probability, [probability] + groups + [1e6 * rng.normal()])
  })

  chosen = draw_rows(rows, () => rng.float()).chosen
  expect List.filled_by(3, group => chosen.count(record => record % 3 == group)) == [3, 6, 21]
}

test "groups that don't overlap get their shares rounded up or down" (seed: u32) {
  var rng = random.new(seed)
  rows = List.filled_by(60, _ => {
    (probability, group) = (0.01 + 0.98 * rng.float(), rng.below(20))
    groups = List.filled_by(20, i => if i == group { probability } else { 0.0 })
    row(probability, [probability] + groups + [rng.normal(), rng.normal().powi(9)])
  })

  // These features' estimates count the chosen records.
  expect draw_rows(rows, () => rng.float()).balances[..21].all(count => count.imbalance.abs() < 1.0)
}

test "groups that overlap may miss even whole shares, and that's reported" (seed: u32) {
  // No two of these records have just one member of each group between them.
  var rng = random.new(seed)
  rows = List.filled_by(4, record => {
    row(
      0.5,
      [0.5] + List.filled_by(3, group => if record == group or record == 3 { 0.5 } else { 0.0 }),
    )
  })

  misses = draw_rows(rows, () => rng.float()).balances.map(count => count.imbalance.abs())
  expect misses == [0.0, 0.0, 0.0, 1.0]
}

test "a feature that adds up to almost nothing doesn't drown the others" (seed: u32) {
  var rng = random.new(seed)
  deviations = List.filled_by(50, _ => rng.normal())
  centered = deviations + deviations.map(value => -value)
  rows = centered.map(value => row(0.3, [0.3, value, rng.float()]))
  expect_laws(rows, draw_rows(rows, () => rng.float()))
}

test "a feature's units and sign have no effect on the sample" (
  seed: u32,
  count: u8,
  feature_count: FeatureCount,
) {
  var rng = random.new(seed)
  rows = any_rows(edit rng, count, feature_count)

  // Powers of two convert without rounding, so the same random numbers have to give the same
  // sample.
  units = List.filled_by(feature_count, _ => (-2.0).powi(rng.between(-300, 300)))
  converted = rows.map(each_row => {
    row(each_row.probability, List.filled_by(feature_count, i => each_row.features[i] * units[i]))
  })

  var same_rng = copy rng
  expect draw_rows(converted, () => same_rng.float()).chosen
    == draw_rows(rows, () => rng.float()).chosen
}

test "totals are reproduced when numbers are too small to square" (
  seed: u32,
  count: u8,
  feature_count: FeatureCount,
) {
  var rng = random.new(seed)
  rows = vanishing_rows(edit rng, Int(count) + 1, feature_count)
  expect_laws(rows, draw_rows(rows, () => rng.float()))
}

test "over many draws, each record comes up as often as its probability says" {
  draws = 20_000
  probabilities = [0.01, 0.1, 0.25, 0.5, 0.5, 0.8, 0.99, 1.0]
  values = [5.0, -3.0, 900.0, 0.0, 2.0, 2.0, 40.0, 7.0]
  rows = List.filled_by(8, i => row(probabilities[i], [probabilities[i], values[i]]))

  var rng = random.new(2027), counts = List.filled(8, 0)
  for _ in 0..draws {
    for record in draw_rows(rows, () => rng.float()).chosen { counts[record] += 1 }
  }

  for record, probability in probabilities { expect_share(counts[record], draws, probability) }
}

test "the order of the records doesn't favour any pair" {
  rows = List.filled(4, row(0.5, [0.5]))
  var rng = random.new(2027), counts = Map<List<Size>, Int>()
  for _ in 0..6000 { counts.increment(draw_rows(rows, () => rng.float()).chosen) }

  // Each of the six pairs is expected 1000 times, with a standard error of 29.
  expect counts.size == 6 and counts.all((_, count) => (count - 1000).abs() <= 116)
}
