// The laws of `draw`, tested through the public interface alone.
import cube { BadRandomNumber, Sample }
import random
import ../src/fixtures { almost_one, any_rows, awkward_rows, tied_rows, vanishing_rows }
import ./support/draws { draw_rows }
import ./support/expectations { expect_balanced, expect_share }
import ./support/rows { Row, positions, row }

type FewRecords = Int where 0 <= it <= 30
type FeatureCount = Int where 0 <= it <= 6

// The first feature answers for one rounded record, the second for two, and so on.
fn expect_laws(rows: [Row], sample: Sample) {
  all = positions(rows.size)
  expect sample.rounded.size <= rows[0].features.size
  expect_balanced(rows, all, sample.chosen, sample.rounded, sample.balances, i => i + 1)
}

test "totals are reproduced apart from one rounded record per feature" (
  seed: u32,
  count: u8,
  feature_count: FeatureCount,
  has_ties: Bool,
) {
  var rng = random.new(seed)
  uncertain = if has_ties {
    tied_rows(edit rng, count, feature_count)
  } else {
    awkward_rows(edit rng, count, feature_count)
  }

  rows = [row(1.0, List.filled(feature_count, 3.0))] + uncertain
  expect_laws(rows, draw_rows(rows, () => rng.float()))
}

test "the totals don't depend on the random numbers being any good" (
  seed: u32,
  feature_count: FeatureCount,
) {
  var rng = random.new(seed)
  rows = tied_rows(edit rng, 40, feature_count)
  for number in [0.0, 0.5, almost_one] { expect_laws(rows, draw_rows(rows, () => number)) }
}

test "there may be more features than records" (seed: u32) {
  var rng = random.new(seed)
  rows = awkward_rows(edit rng, 5, 20)
  expect_laws(rows, draw_rows(rows, () => rng.float()))
}

test "with the probability as the first feature, the sample's size is fixed" (seed: u32) {
  var rng = random.new(seed)
  sizes = List.filled_by(60, _ => 1.0 + rng.float())
  rows = sizes.map(size => {
    probability = 12.0 * size / sizes.sum()
    row(probability, [probability, rng.normal(), rng.normal().powi(9)])
  })

  expect draw_rows(rows, () => rng.float()).chosen.size == 12
}

test "features that flag regions give each its exact share, even if they add up to the first" (
  seed: u32,
) {
  var rng = random.new(seed)
  shares = [0.1, 0.2, 0.7]
  rows = List.filled_by(90, record => {
    probability = shares[record % 3]
    flags = List.filled_by(3, region => if record % 3 == region { probability } else { 0.0 })
    row(probability, [probability] + flags + [1e6 * rng.normal()])
  })

  chosen = draw_rows(rows, () => rng.float()).chosen
  expect List.filled_by(3, region => chosen.count(record => record % 3 == region)) == [3, 6, 21]
}

test "flags that don't overlap get their shares rounded up or down" (seed: u32) {
  var rng = random.new(seed)
  rows = List.filled_by(60, _ => {
    (probability, flag) = (0.01 + 0.98 * rng.float(), rng.below(20))
    flags = List.filled_by(20, i => if i == flag { probability } else { 0.0 })
    row(probability, [probability] + flags + [rng.normal(), rng.normal().powi(9)])
  })

  // These features' estimates count the chosen records.
  expect draw_rows(rows, () => rng.float()).balances[..21].all(count => count.imbalance.abs() < 1.0)
}

test "flags that overlap may miss even whole shares, and that's reported" (seed: u32) {
  // No two of these records have each flag just once between them.
  var rng = random.new(seed)
  rows = List.filled_by(4, record => {
    row(
      0.5,
      [0.5] + List.filled_by(3, flag => if record == flag or record == 3 { 0.5 } else { 0.0 }),
    )
  })

  misses = draw_rows(rows, () => rng.float()).balances.map(count => count.imbalance.abs())
  expect misses == [0.0, 0.0, 0.0, 1.0]
}

test "a feature that adds up to almost nothing doesn't drown the others" (seed: u32) {
  var rng = random.new(seed)
  deviations = List.filled_by(50, _ => rng.normal())
  centered = deviations + deviations.map(value => -value)
  rows = centered.map(value => row(0.3, [0.3, value, rng.float()]))
  expect_laws(rows, draw_rows(rows, () => rng.float()))
}

test "a feature's units and sign have no effect on the sample" (
  seed: u32,
  count: u8,
  feature_count: FeatureCount,
) {
  var rng = random.new(seed)
  rows = any_rows(edit rng, count, feature_count)

  // Powers of two convert without rounding, so the same random numbers have to give the same
  // sample.
  units = List.filled_by(feature_count, _ => (-2.0).powi(rng.between(-300, 300)))
  converted = rows.map(each_row => {
    row(each_row.probability, List.filled_by(feature_count, i => each_row.features[i] * units[i]))
  })

  var same_rng = copy rng
  expect draw_rows(converted, () => same_rng.float()).chosen
    == draw_rows(rows, () => rng.float()).chosen
}

test "totals are reproduced when numbers are too small to square" (
  seed: u32,
  count: u8,
  feature_count: FeatureCount,
) {
  var rng = random.new(seed)
  rows = vanishing_rows(edit rng, Int(count) + 1, feature_count)
  expect_laws(rows, draw_rows(rows, () => rng.float()))
}

test "over many draws, each record comes up as often as its probability says" {
  draws = 20_000
  probabilities = [0.01, 0.1, 0.25, 0.5, 0.5, 0.8, 0.99, 1.0]
  values = [5.0, -3.0, 900.0, 0.0, 2.0, 2.0, 40.0, 7.0]
  rows = List.filled_by(8, i => row(probabilities[i], [probabilities[i], values[i]]))

  var rng = random.new(2027), counts = List.filled(8, 0)
  for _ in 0..draws {
    for record in draw_rows(rows, () => rng.float()).chosen { counts[record] += 1 }
  }

  for record, probability in probabilities { expect_share(counts[record], draws, probability) }
}

test "the order of the records doesn't favour any pair" {
  rows = List.filled(4, row(0.5, [0.5]))
  var rng = random.new(2027), counts = Map<List<Size>, Int>()
  for _ in 0..6000 { counts.increment(draw_rows(rows, () => rng.float()).chosen) }

  // Each of the six pairs is expected 1000 times, with a standard error of 29.
  expect counts.size == 6 and counts.all((_, count) => (count - 1000).abs() <= 116)
}

// A sample, and how many random numbers it took.
data Replay { sample: Sample, used: Int }

fn replay(rows: [Row], numbers: [F64]) -> Replay {
  var used = 0
  sample = draw_rows(rows, () => {
    used += 1
    numbers[used - 1]
  })

  Replay { sample, used }
}

test "certain records among uncertain ones use no random numbers, and change no other's fate" (
  seed: u32,
  count: FewRecords,
  feature_count: FeatureCount,
) {
  var rng = random.new(seed)
  uncertain = any_rows(edit rng, count, feature_count)
  var mixed = copy uncertain
  for other in any_rows(edit rng, rng.between(1, 5), feature_count) {
    mixed.insert(rng.between(0, mixed.size), row(1.0, other.features))
  }

  // A draw that asked for more than two numbers per uncertain record would run out.
  numbers = List.filled_by(2 * count, _ => rng.float())
  (without, among) = (replay(uncertain, numbers), replay(mixed, numbers))
  expect among.used == without.used

  moved_to = positions(mixed.size).filter(i => mixed[i].probability < 1.0)
  certain = positions(mixed.size).filter(i => mixed[i].probability == 1.0)
  expect among.sample.chosen == (without.sample.chosen.map(i => moved_to[i]) + certain).sorted()
  expect among.sample.rounded == without.sample.rounded.map(i => moved_to[i])
}

test "a bad random number is refused at once, wherever it comes in a long draw" (seed: u32) {
  var rng = random.new(seed)
  rows = any_rows(edit rng, 20, 3)
  numbers = List.filled_by(40, _ => rng.float())
  for bad_call in 1..=replay(rows, numbers).used {
    var calls = 0
    _ = draw_rows(rows, () => {
      calls += 1
      if calls == bad_call { 1.5 } else { numbers[calls - 1] }
    }) catch BadRandomNumber(refusal) {
      expect refusal.value == 1.5 and calls == bad_call
      continue
    }

    panic("bad number {bad_call} gave a sample")
  }
}

test "each function is called once per record, and the random source at most twice" {
  var rng = random.new(1), probabilities = 0, features = 0, numbers = 0
  records = List.filled_by(500, i => F64(i))
  _ = cube.draw(
    records,
    _ => {
      probabilities += 1
      0.3
    },
    x => {
      features += 1
      [x, x * x]
    },
    () => {
      numbers += 1
      rng.float()
    },
  )

  expect probabilities == 500 and features == 500 and numbers <= 1000
}
