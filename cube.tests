import random
import ./src/fixtures { almost_one, any_rows, shuffle_numbers }
import ./tests/support/draws { draw_rows, no_numbers }
import ./tests/support/rows { Row, row }

// A sample, and how many random numbers it took.
data Replay { sample: Sample, used: Int }

fn replay(rows: [Row], numbers: [F64]) -> Replay {
  var used = 0
  sample = draw_rows(rows, () => {
    used += 1
    numbers[used - 1]
  })

  Replay { sample, used }
}

test "an empty population gives an empty sample" {
  expect draw_rows([], () => 0.5) == Sample { chosen: [], rounded: [], balances: [] }
}

test "records can be of any type" (seed: u32) {
  var rng = random.new(seed)
  words: List<Text> = ["ant", "bee", "wasp", "moth"]
  sample = draw(words, _ => 0.5, word => [0.5, F64(word.size)], () => rng.float())
  expect sample.chosen.size == 2 and sample.balances[1].total == 14.0
}

test "certain records are chosen without any random numbers" {
  sample = draw_rows([row(1.0, [2.0]), row(1.0, [5.0])], no_numbers)
  expect sample.chosen == [0, 1] and sample.rounded.is_empty()
  expect sample.balances == [Balance { total: 7.0, estimate: 7.0, imbalance: 0.0 }]
}

test "a record isn't certain just because its probability is within 1e-12 of 1" {
  expect draw_rows([row(1.0 - 1e-13, [1.0])], () => almost_one).chosen.is_empty()
}

type FewRecords = Int where 0 <= it <= 30
type FeatureCount = Int where 0 <= it <= 4

test "certain records among uncertain ones use no random numbers, and change no other's fate" (
  seed: u32,
  count: FewRecords,
  feature_count: FeatureCount,
) {
  var rng = random.new(seed)
  uncertain = any_rows(edit rng, count, feature_count)
  var mixed = copy uncertain
  for other in any_rows(edit rng, rng.between(1, 5), feature_count) {
    mixed.insert(rng.between(0, mixed.size), row(1.0, other.features))
  }

  // A draw that asked for more than two numbers per uncertain record would run out.
  numbers = List.filled_by(2 * count, _ => rng.float())
  (without, among) = (replay(uncertain, numbers), replay(mixed, numbers))
  expect among.used == without.used

  positions = List.filled_by(mixed.size, i => Size(i))
  moved_to = positions.filter(i => mixed[i].probability < 1.0)
  certain = positions.filter(i => mixed[i].probability == 1.0)
  expect among.sample.chosen == (without.sample.chosen.map(i => moved_to[i]) + certain).sorted()
  expect among.sample.rounded == without.sample.rounded.map(i => moved_to[i])
}

test "an outlier's large imbalance is reported" (seed: u32) {
  var rng = random.new(seed)
  rows = List.filled_by(21, i => row(0.5, [if i == 7 { 1e9 } else { 1.0 }]))
  sample = draw_rows(rows, () => rng.float())
  expect sample.rounded == [7]
  expect sample.balances[0].imbalance.is_near(if sample.chosen.has(7) { 1e9 } else { -1e9 }, 20.0)
}

test "a huge record that's certain doesn't spoil the balance of the rest" (seed: u32) {
  var rng = random.new(seed)
  rows = [row(1.0, [1.0, 1e200])] + List.filled_by(100, i => row(0.5, [0.5, F64(i % 2)]))
  expect draw_rows(rows, () => rng.float()).balances.map(each_one => each_one.imbalance)
    == [0.0, 0.0]
}

test "a chance that's finer than the random numbers doesn't come up at either end of their range" {
  number = each(0.0, almost_one)
  tiny = each(1e-20, 1e-300, F64.from_bits(1))
  rows = [row(tiny, [tiny]), row(0.5, [0.5]), row(tiny, [tiny]), row(0.5, [0.5]), row(tiny, [0.0])]
  sample = draw_rows(rows, () => number)
  expect sample.chosen == [1] or sample.chosen == [3]
}

test "a bad record is refused before any random number is used" {
  rows = [row(0.5, [1.0]), row(0.5, [1.0]), row(0.0, [1.0])]
  expect draw_rows(rows, no_numbers) fails Invalid.probability(2)
}

test "a bad random number is refused in the shuffle, the flight and the landing" {
  bad = each(1.0, -0.1, 7.0, F64.nan())
  bad_call = each(1, 2, 3)
  var calls = 0
  expect draw_rows([row(0.5, [1.0]), row(0.8, [1.0])], () => {
    calls += 1
    if calls == bad_call { bad } else { 0.5 }
  }) fails BadRandomNumber { .. }
}

test "a bad random number is refused at once, wherever it comes in a long draw" (seed: u32) {
  var rng = random.new(seed)
  rows = any_rows(edit rng, 20, 3)
  numbers = List.filled_by(40, _ => rng.float())
  for bad_call in 1..=replay(rows, numbers).used {
    var calls = 0
    _ = draw_rows(rows, () => {
      calls += 1
      if calls == bad_call { 1.5 } else { numbers[calls - 1] }
    }) catch BadRandomNumber(refusal) {
      expect refusal.value == 1.5 and calls == bad_call
      continue
    }

    panic("bad number {bad_call} gave a sample")
  }
}

expect "{BadRandomNumber { value: 1.5 }}"
  == "a random number has to be at least 0 and below 1, but one was 1.5"

test "each function is called once per record, and the random source at most twice" {
  var rng = random.new(1), probabilities = 0, features = 0, numbers = 0
  records = List.filled_by(500, i => F64(i))
  _ = draw(
    records,
    _ => {
      probabilities += 1
      0.3
    },
    x => {
      features += 1
      [x, x * x]
    },
    () => {
      numbers += 1
      rng.float()
    },
  )

  expect probabilities == 500 and features == 500 and numbers <= 1000
}

test "the largest random number picks the last position" (count: u32) {
  expect scaled_below(Int(count) + 1, almost_one) == Int(count)
  expect scaled_below(Int(count) + 1, 0.0) == 0
}

fn shuffled_by(numbers: [F64]) -> List<Size> {
  var order = List.filled_by(numbers.size + 1, i => Size(i)), used = 0
  shuffle(edit order, () => {
    used += 1
    numbers[used - 1]
  })

  expect used == numbers.size
  order
}

test "every order comes from an equal share of the random numbers" {
  count = Size(each(1..=6))
  orders = shuffle_numbers(count, 1e-12).map(numbers => shuffled_by(numbers))
  expect Set.of(orders).size == [1, 2, 6, 24, 120, 720][count - 1]
  expect shuffle_numbers(count, 1.0 - 1e-12).map(numbers => shuffled_by(numbers)) == orders
}

test "the last record of a long list can be moved to any position" {
  position = each(0, 1, 499, 998, 999)
  numbers = List.filled(998, almost_one) + [(F64(position) + 0.5) / 1000.0]
  expect shuffled_by(numbers)[position] == 999
}

type Fault = sound | probability | feature_count | not_finite | too_large

test "if several records are bad, the refusal is about the first of them" {
  faults = List.filled_by(4, _ => each(Fault.all))
  rows = [row(0.5, [1.0, 1.0])] + faults.map(fault => match fault {
    :sound => row(0.5, [1.0, 1.0])
    :probability => row(1.5, [1.0, 1.0])
    :feature_count => row(0.5, [1.0])
    :not_finite => row(1.0, [1.0, F64.nan()])
    :too_large => row(0.5, [1.0, 6e307])
  })

  first = faults.find_where(fault => fault != :sound) else 0
  expected: Invalid = match faults[first] {
    :sound => {
      expect draw_rows(rows, () => 0.5) succeeds
      return
    }
    :probability => :probability(first + 1)
    :feature_count => :feature_count(first + 1)
    :not_finite => :not_finite(first + 1, 1)
    :too_large => :too_large(1)
  }

  expect draw_rows(rows, no_numbers) fails Invalid(refusal) and refusal == expected
}

test "a feature at the limit of 1e308 gives finite totals, and one just over it is refused" {
  (number, sign) = (each(0.0, almost_one), each(1.0, -1.0))
  rows = [row(0.5, [1e308 / 4.0]), row(0.5, [sign * (1e308 / 4.0)])]
  outcome = draw_rows(rows, () => number).balances[0]
  expect outcome.total == (1.0 + sign) * (1e308 / 4.0)
  expect outcome.estimate.is_finite() and outcome.imbalance == outcome.estimate - outcome.total
  expect draw_rows(rows + [row(1.0, [1e293])], no_numbers) fails Invalid.too_large(0)
}
