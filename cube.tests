// Examples of `draw`. Its laws are in tests/laws.tests.
import random
import ./src/fixtures { almost_one }
import ./tests/support/draws { draw_rows, no_numbers }
import ./tests/support/rows { row }

test "an empty population gives an empty sample" {
  expect draw_rows([], () => 0.5) == Sample { chosen: [], rounded: [], balances: [] }
}

test "records can be of any type" (seed: u32) {
  var rng = random.new(seed)
  words: List<Text> = ["ant", "bee", "wasp", "moth"]
  sample = draw(words, _ => 0.5, word => [0.5, F64(word.size)], () => rng.float())
  expect sample.chosen.size == 2 and sample.balances[1].total == 14.0
}

test "certain records are chosen without any random numbers" {
  sample = draw_rows([row(1.0, [2.0]), row(1.0, [5.0])], no_numbers)
  expect sample.chosen == [0, 1] and sample.rounded.is_empty()
  expect sample.balances == [Balance { total: 7.0, estimate: 7.0, imbalance: 0.0 }]
}

test "a record isn't certain just because its probability is within 1e-12 of 1" {
  expect draw_rows([row(1.0 - 1e-13, [1.0])], () => almost_one).chosen.is_empty()
}

test "an outlier's large imbalance is reported" (seed: u32) {
  var rng = random.new(seed)
  rows = List.filled_by(21, i => row(0.5, [if i == 7 { 1e9 } else { 1.0 }]))
  sample = draw_rows(rows, () => rng.float())
  expect sample.rounded == [7]
  expect sample.balances[0].imbalance.is_near(if sample.chosen.has(7) { 1e9 } else { -1e9 }, 20.0)
}

test "a huge record that's certain doesn't spoil the balance of the rest" (seed: u32) {
  var rng = random.new(seed)
  rows = [row(1.0, [1.0, 1e200])] + List.filled_by(100, i => row(0.5, [0.5, F64(i % 2)]))
  expect draw_rows(rows, () => rng.float()).balances.map(each_one => each_one.imbalance)
    == [0.0, 0.0]
}

test "a chance that's finer than the random numbers doesn't come up at either end of their range" {
  number = each(0.0, almost_one)
  tiny = each(1e-20, 1e-300, F64.from_bits(1))
  rows = [row(tiny, [tiny]), row(0.5, [0.5]), row(tiny, [tiny]), row(0.5, [0.5]), row(tiny, [0.0])]
  sample = draw_rows(rows, () => number)
  expect sample.chosen == [1] or sample.chosen == [3]
}

test "a bad random number is refused in the shuffle, the flight and the landing" {
  bad = each(1.0, -0.1, 7.0, F64.nan())
  bad_call = each(1, 2, 3)
  var calls = 0
  expect draw_rows([row(0.5, [1.0]), row(0.8, [1.0])], () => {
    calls += 1
    if calls == bad_call { bad } else { 0.5 }
  }) fails BadRandomNumber { .. }
}
