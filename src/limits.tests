import ./fixtures { population_of }
import /tests/support/draws { Plan, unlimited }
import /tests/support/rows { row }

test "a limit has to cover the largest swing, or two for the second feature, or twice as many" {
  // The swings are 4, 32, 1, 16, 2 and 8.
  rows = [(0.5, 2.0), (0.25, -8.0), (0.5, 0.5), (0.75, 12.0), (0.5, -1.0), (0.5, 4.0)].map(
    ((probability, value)) => row(probability, List.filled(4, value))
  )

  (is_grouped, feature) = (each(false, true), each(0..4))
  plan = Plan.of(rows, is_grouped)
  worst = [[32.0, 48.0, 56.0, 60.0], [48.0, 60.0, 63.0, 63.0]][Int(is_grouped)][feature]
  earlier = List.filled(feature, unlimited)
  expect plan.too_tight(earlier + [worst]) is none
  expect plan.too_tight(earlier + [worst - 1e-9])
    == LimitTooTight { feature, limit: worst - 1e-9, record: 1, to_make_certain: [1] }
}

test "a limit isn't too tight just because its caller rounded the sum differently" {
  rows = [0.7, 0.2, 0.1].map(value => row(0.5, [0.0, 0.0, value / 2.0]))
  expect 0.7 + 0.2 + 0.1 < math.exact_sum([0.7, 0.2, 0.1])
  expect Plan.of(rows).too_tight([0.0, 0.0, 0.7 + 0.2 + 0.1]) is none
}

test "the first uncertain record with the widest swing in that feature is named" {
  rows = [
    row(1.0, [0.0, 900.0]),
    row(0.9, [50.0, 7.0]),
    row(0.25, [0.0, -2.0]),
    row(0.5, [0.0, 4.0]),
  ]

  expect Plan.of(rows).too_tight([unlimited, 1.0])
    == LimitTooTight { feature: 1, limit: 1.0, record: 2, to_make_certain: [2, 3, 1] }
  expect Plan.of(rows).too_tight([2.0, 1.0])
    == LimitTooTight { feature: 0, limit: 2.0, record: 1, to_make_certain: [1] }
}

test "a limit of 0 is accepted just when no uncertain record has any of the feature" {
  zero = each(0.0, -0.0)
  rows = [row(1.0, [5.0, 5.0]), row(0.5, [0.0, F64.from_bits(1)])]
  expect Plan.of(rows).too_tight([zero]) is none
    and Plan.of(rows[..1]).too_tight([zero, zero]) is none
  expect Plan.of(rows).too_tight([zero, zero])
    == LimitTooTight { feature: 1, limit: 0.0, record: 1, to_make_certain: [1] }
}

test "the largest features that are allowed don't overflow" {
  plan = Plan.of(List.filled(2, row(0.5, [1e308 / 4.0])), is_grouped: true)
  expect plan.too_tight([1e308]) is none and plan.too_tight([0.9e308]) is not none
}

test "the first bad limit is refused, even after one that's too tight" {
  bad = each(-1.0, -F64.from_bits(1), -unlimited, F64.nan())
  population = population_of([row(0.5, [1.0, 1.0, 1.0])])
  expect check_limits(population, [0.0, bad, bad, 9.0], 1) fails BadLimit { position: 1 }
  expect check_limits(population, [0.0, 9.0, 9.0, 9.0, bad], 1) fails BadLimit { position: 3 }
}

test "a limit needs a feature to match, unless there are no records" {
  limit = each(0.0, 9.0, unlimited)
  expect check_limits(population_of([row(1.0, [])]), [limit], 1) fails BadLimit { position: 0 }
  expect check_limits(population_of([]), [limit, limit], 1) succeeds
  expect check_limits(population_of([]), [limit, -1.0], 1) fails BadLimit { position: 1 }
}

expect "{BadLimit { position: 2 }}"
  == "limit 2 has to be a number that's at least 0, with a feature to match"

expect "{LimitTooTight { feature: 1, limit: 2.5, record: 7, to_make_certain: [7, 4, 9] }}"
  == "feature 1 can't be kept within 2.5: "
    + "3 of the records would have to be made certain, starting with record 7"
