// Examples of drawing by groups, through the public interface alone.
import cube { Balance, Group, GroupedSample }
import random
import ./support/draws { draw_groups, no_numbers }
import ./support/expectations { expect_share }
import ./support/rows { row }

fn balance(total: F64, estimate: F64) -> Balance {
  Balance { total, estimate, imbalance: estimate - total }
}

test "no records give no groups" {
  expect draw_groups([], List<Text>(), no_numbers)
    == GroupedSample<Text> { chosen: [], rounded: [], balances: [], groups: [] }
}

test "each group gets its share without any features" (seed: u32) {
  var rng = random.new(seed)
  labels = List.filled_by(34, i => Text(if i % 9 == 1 { "east" } else { "west" }))
  rows = labels.map(label => row(if label == "east" { 0.5 } else { 0.1 }, []))
  sample = draw_groups(rows, labels, () => rng.float())
  expect sample.chosen.size == 5 and sample.rounded.is_empty()
  expect sample.groups.map(
    group => (group.label, group.record_count, group.share, group.chosen.size)
  ) == [("west", 30, 3.0, 3), ("east", 4, 2.0, 2)]
}

test "the whole size is fixed even if each record has a group to itself" {
  (rows, labels) = (List.filled(10, row(0.3, [0.3])), List.filled_by(10, i => "{i}"))
  var rng = random.new(2027), counts = List.filled(10, 0)
  for _ in 0..3000 {
    sample = draw_groups(rows, labels, () => rng.float())
    expect sample.chosen.size == 3 and sample.groups.size == 10
    expect sample.groups.count(group => group.chosen.is_empty()) == 7
    for record in sample.chosen { counts[record] += 1 }
  }

  for count in counts { expect_share(count, 3000, 0.3) }
}

test "each group is balanced by itself" (seed: u32) {
  var rng = random.new(seed)
  rows = [1.0, 1.0, 3.0, 3.0, 1.0, 1.0, 3.0, 3.0].map(x => row(0.5, [x]))
  labels: List<Text> = ["a", "a", "a", "a", "b", "b", "b", "b"]
  sample = draw_groups(rows, labels, () => rng.float())
  expect sample.balances == [balance(16.0, 16.0)] and sample.groups.size == 2
  for group in sample.groups {
    expect group.chosen.map(record => rows[record].features[0]) == [1.0, 3.0]
    expect group.balances == [balance(8.0, 8.0)]
  }
}

test "a thousand groups' errors cancel, apart from an odd one out" {
  var rng = random.new(each(1..=3))
  group_count = each(1000, 1001)
  rows = List.filled_by(2 * group_count, i => row(0.5, [[1.0, 3.0][i % 2]]))
  labels = List.filled_by(rows.size, i => "{i / 2}")
  sample = draw_groups(rows, labels, () => rng.float())
  expect sample.groups.size == group_count
  for group in sample.groups {
    expect group.chosen.size == 1
    expect group.balances == [balance(4.0, 2.0)] or group.balances == [balance(4.0, 6.0)]
  }

  if group_count == 1000 {
    expect sample.chosen.count(record => record % 2 == 1) == 500
    expect sample.balances == [balance(4000.0, 4000.0)] and sample.rounded.is_empty()
  } else {
    expect sample.balances[0].total == 4004.0 and sample.balances[0].imbalance.abs() == 2.0
    expect sample.rounded.size == 2 and sample.groups.any(group => group.rounded == sample.rounded)
  }
}

test "the last feature is given up before the first, and before any group's size" {
  rows = [row(0.5, [1.0, 1.0]), row(0.5, [0.0, 0.0]), row(0.5, [1.0, 0.0]), row(0.5, [0.0, 1.0])]
  labels: List<Text> = ["a", "a", "b", "b"]
  var rng = random.new(2027), outer_count = 0
  for _ in 0..2000 {
    sample = draw_groups(rows, labels, () => rng.float())
    imbalances = sample.balances.map(each_one => each_one.imbalance)
    expect sample.rounded == [0, 1, 2, 3]
    if sample.chosen == [0, 3] {
      expect imbalances == [0.0, 2.0]
      outer_count += 1
    } else {
      expect sample.chosen == [1, 2] and imbalances == [0.0, -2.0]
    }
  }

  expect_share(outer_count, 2000, 0.5)
}

test "certain records count towards their group's size" {
  rows = [row(1.0, [5.0]), row(0.5, [2.0]), row(1.0, [7.0])]
  labels: List<Text> = ["a", "a", "b"]
  is_all = each(false, true)
  sample = draw_groups(rows, labels, () => if is_all { 0.5 } else { 0.5 - 1e-15 })
  expect sample.chosen == if is_all { [0, 1, 2] } else { [0, 2] }
  expect sample.groups == [
    Group {
      label: "a",
      record_count: 2,
      share: 1.5,
      chosen: if is_all { [0, 1] } else { [0] },
      rounded: [1],
      balances: [balance(7.0, if is_all { 9.0 } else { 5.0 })],
    },
    Group {
      label: "b",
      record_count: 1,
      share: 1.0,
      chosen: [2],
      rounded: [],
      balances: [balance(7.0, 7.0)],
    },
  ]
}

type Parity = even | odd

fn labels_of<Label: Key + Copy>(words: [Text], label_of: fn(Text) -> Label) -> List<Label> {
  cube
    .draw_by_groups(words, label_of, _ => 0.5, _ => [], () => 0.5).groups
    .map(group => group.label)
}

test "a label can be anything that a map's key can" {
  words: List<Text> = ["wasp", "ant", "worm", "bee"]
  expect labels_of(words, word => word.size) == [4, 3]
  expect labels_of(words, word => (word.size, Text(word[..1]))) == [(4, "w"), (3, "a"), (3, "b")]
  expect labels_of(words, word => [Parity.even, :odd][word.size % 2]) == [:even, :odd]
  expect labels_of(words, word => word.find('a')) == [1, 0, none]
  expect labels_of(words, word => if word.size == 3 { "short" } else { "long" })
    == ["long", "short"]
}

fn first_letter(word: Text) -> Str { word[..1] }

fn length(word: Text) -> List<F64> { [F64(word.size)] }

test "a label can be borrowed from its record, with or without limits" (
  seed: u32,
  has_limit: Bool,
) {
  var rng = random.new(seed)
  words: List<Text> = ["wasp", "ant", "worm", "asp"]
  sample: GroupedSample<Str> = if has_limit {
    cube.draw_by_groups_within(words, first_letter, _ => 0.5, length, [16.0], () => rng.float())
  } else {
    cube.draw_by_groups(words, first_letter, _ => 0.5, length, () => rng.float())
  }

  expect sample.groups.map(group => group.label) == ["w", "a"]
  for group in sample.groups {
    expect group.record_count == 2 and group.share == 1.0 and group.chosen.size == 1
  }

  expect sample.balances == [balance(14.0, 14.0)] and sample.rounded.is_empty()
}
