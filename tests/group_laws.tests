// The laws of a draw by groups, tested through the public interface alone.
import cube { BadRandomNumber, GroupedSample }
import math
import random
import ../src/fixtures { almost_one, any_labels, any_rows, tied_rows, vanishing_rows }
import ./support/draws { draw_groups }
import ./support/expectations { expect_balanced }
import ./support/keepable { keepable_features }
import ./support/rows { Row, positions, row }

type FeatureCount = Int where 0 <= it <= 6
type ManyFeatures = Int where 0 <= it <= 60

fn expect_laws(rows: [Row], labels: [Int], sample: GroupedSample<Int>) {
  (all, feature_count) = (positions(rows.size), rows[0].features.size)
  expect sample.chosen == all.filter(i => sample.chosen.has(i) or rows[i].probability == 1.0)
  expect sample.rounded.size <= 2 * feature_count
  expect_balanced(rows, all, sample.chosen, sample.rounded, sample.balances, i => 2 * (i + 1))

  first_seen = all.filter(i => labels.find(labels[i]) == i).map(i => labels[i])
  expect sample.groups.map(group => group.label) == first_seen
  for group in sample.groups {
    members = all.filter(record => labels[record] == group.label)
    expect group.record_count == members.size
    expect group.share == math.exact_sum(members.map(record => rows[record].probability))
    expect group.chosen == sample.chosen.filter(record => labels[record] == group.label)
    expect group.share.floor() <= F64(group.chosen.size) <= group.share.ceil()
    expect group.rounded.size <= feature_count + 1
    expect members.all(record => group.rounded.has(record) or not sample.rounded.has(record))
    expect_balanced(
      rows,
      members,
      group.chosen,
      group.rounded,
      group.balances,
      _ => feature_count + 1,
    )
  }
}

test "every group gets its share, totals are reproduced, and the report is true" (
  seed: u32,
  count: u8,
  feature_count: FeatureCount,
  is_vanishing: Bool,
) {
  var rng = random.new(seed)
  var rows = if is_vanishing {
    vanishing_rows(edit rng, count, feature_count)
  } else {
    any_rows(edit rng, count, feature_count)
  }

  for certain in tied_rows(edit rng, rng.between(1, 5), feature_count) {
    rows.insert(rng.between(0, rows.size), row(1.0, certain.features))
  }

  labels = any_labels(edit rng, rows.size)
  expect_laws(rows, labels, draw_groups(rows, labels, () => rng.float()))
}

test "the laws don't depend on the random numbers being any good" (
  seed: u32,
  feature_count: FeatureCount,
) {
  var rng = random.new(seed)
  (rows, labels) = (tied_rows(edit rng, 40, feature_count), any_labels(edit rng, 40))
  for number in [0.0, 0.5, almost_one] {
    expect_laws(rows, labels, draw_groups(rows, labels, () => number))
  }
}

test "there may be more features than records" (seed: u32) {
  var rng = random.new(seed)
  (rows, labels) = (any_rows(edit rng, 12, 30), any_labels(edit rng, 12))
  expect_laws(rows, labels, draw_groups(rows, labels, () => rng.float()))
}

test "no records are rounded while they could still move without giving up a feature" (
  seed: u32,
  count: u8,
  feature_count: ManyFeatures,
) {
  var rng = random.new(seed)
  rows = tied_rows(edit rng, Int(count) + 1, feature_count)
  labels = any_labels(edit rng, rows.size)
  sample = draw_groups(rows, labels, () => rng.float())
  expect_laws(rows, labels, sample)

  rounded = sample.rounded.group_by(record => labels[record]).values()
  expect rounded.is_empty() or keepable_features(rows, rounded) < feature_count
  for group in sample.groups {
    expect group.rounded.size <= 1 or keepable_features(rows, [group.rounded]) < feature_count
  }
}

test "a group of tiny values is balanced as well as its huge neighbour" (seed: u32) {
  var rng = random.new(seed)
  labels = List.filled_by(200, i => i % 2)
  rows = labels.map(label => row(0.3, [[1e-200, 1e200][label] * (1.0 + rng.float())]))
  sample = draw_groups(rows, labels, () => rng.float())
  expect_laws(rows, labels, sample)
  for group in sample.groups {
    expect group.balances[0].imbalance.abs() <= 0.04 * group.balances[0].total
  }
}

test "with the probability as the first feature, the whole size is fixed as well" (
  seed: u32,
  count: u8,
  feature_count: FeatureCount,
) {
  var rng = random.new(seed)
  rows = any_rows(edit rng, Int(count) + 1, feature_count)
    .map(other => { row(other.probability, [other.probability] + other.features) })

  labels = any_labels(edit rng, rows.size)
  sample = draw_groups(rows, labels, () => rng.float())
  expect_laws(rows, labels, sample)
  expect sample.balances[0].total.floor()
    <= F64(sample.chosen.size)
    <= sample.balances[0].total.ceil()
}

test "neither the labels' spelling nor the features' units have any effect on the sample" (
  seed: u32,
  count: u8,
  feature_count: FeatureCount,
) {
  var rng = random.new(seed)
  (rows, labels) = (any_rows(edit rng, count, feature_count), any_labels(edit rng, count))
  units = List.filled_by(feature_count, _ => (-2.0).powi(rng.between(-300, 300)))
  var same_rng = copy rng
  respelled = cube.draw_by_groups(
    positions(count),
    i => "group {1000 - labels[i]}",
    i => rows[i].probability,
    i => List.filled_by(feature_count, feature => rows[i].features[feature] * units[feature]),
    () => same_rng.float(),
  )

  expect respelled.chosen == draw_groups(rows, labels, () => rng.float()).chosen
}

test "certain records use no random numbers, and change no other's fate" (
  seed: u32,
  count: u8,
  feature_count: FeatureCount,
) {
  var rng = random.new(seed)
  (rows, labels) = (any_rows(edit rng, count, feature_count), any_labels(edit rng, count))

  // They come first, so they change the order that the groups are listed in.
  certain = any_rows(edit rng, 5, feature_count).map(other => row(1.0, other.features))
  certain_labels = any_labels(edit rng, 5)

  // A draw that asked for more than two numbers per uncertain record would run out.
  var numbers = List.filled_by(2 * Int(count), _ => rng.float())
  var same_numbers = copy numbers
  without = draw_groups(rows, labels, () => numbers.pop() else F64.nan())
  among =
    draw_groups(certain + rows, certain_labels + labels, () => same_numbers.pop() else F64.nan())
  expect same_numbers.size == numbers.size
  expect among.chosen == positions(5) + without.chosen.map(record => Size(record + 5))
}

test "each function is called once per record, in order" {
  var labelled = List<Size>(), weighed = List<Size>(), measured = List<Size>()
  _ = cube.draw_by_groups(
    positions(50),
    i => {
      labelled.push(i)
      i % 7
    },
    i => {
      weighed.push(i)
      if i % 10 == 0 { 1.0 } else { 0.3 }
    },
    i => {
      measured.push(i)
      [F64(i)]
    },
    () => 0.5,
  )

  expect labelled == positions(50) and weighed == labelled and measured == labelled
}

test "a bad random number is refused at once, wherever it comes" (seed: u32) {
  var rng = random.new(seed), used = 0
  (rows, labels) = (any_rows(edit rng, 20, 2), any_labels(edit rng, 20))
  numbers = List.filled_by(40, _ => rng.float())
  _ = draw_groups(rows, labels, () => {
    used += 1
    numbers[used - 1]
  })

  for bad_call in 1..=used {
    var calls = 0
    expect draw_groups(rows, labels, () => {
      calls += 1
      if calls == bad_call { 1.5 } else { numbers[calls - 1] }
    }) fails BadRandomNumber { .. }

    expect calls == bad_call
  }
}

test "neighbouring groups aren't paired off with each other" {
  rows = List.filled(4, row(0.5, [0.5]))
  var rng = random.new(2027), counts = Map<List<Size>, Int>()
  for _ in 0..6000 {
    counts.increment(draw_groups(rows, [0, 1, 2, 3], () => rng.float()).chosen)
  }

  // Each of the six pairs is expected 1000 times, with a standard error of 29.
  expect counts.size == 6 and counts.all((_, count) => (count - 1000).abs() <= 116)
}
