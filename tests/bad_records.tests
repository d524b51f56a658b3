// Populations that are refused for a bad record, through the public interface alone.
import cube { BadRandomNumber, Invalid }
import ../src/fixtures { almost_one }
import ./support/draws { Plan, draw_groups, draw_rows, no_label, no_numbers }
import ./support/rows { Row, row }

test "a bad record is refused before any random number is used" {
  rows = [row(0.5, [1.0]), row(0.5, [1.0]), row(0.0, [1.0])]
  expect draw_rows(rows, no_numbers) fails Invalid.probability(2)
}

type Fault = sound | probability | feature_count | not_finite | too_large

test "if several records are bad, the refusal is about the first of them" {
  faults = List.filled_by(4, _ => each(Fault.all))
  rows = [row(0.5, [1.0, 1.0])] + faults.map(fault => match fault {
    :sound => row(0.5, [1.0, 1.0])
    :probability => row(1.5, [1.0, 1.0])
    :feature_count => row(0.5, [1.0])
    :not_finite => row(1.0, [1.0, F64.nan()])
    :too_large => row(0.5, [1.0, 6e307])
  })

  first = faults.find_where(fault => fault != :sound) else 0
  expected: Invalid = match faults[first] {
    :sound => {
      expect draw_rows(rows, () => 0.5) succeeds
      return
    }
    :probability => :probability(first + 1)
    :feature_count => :feature_count(first + 1)
    :not_finite => :not_finite(first + 1, 1)
    :too_large => :too_large(1)
  }

  expect draw_rows(rows, no_numbers) fails Invalid(refusal) and refusal == expected
}

test "a feature at the limit of 1e308 gives finite totals, and one just over it is refused" {
  (number, sign) = (each(0.0, almost_one), each(1.0, -1.0))
  rows = [row(0.5, [1e308 / 4.0]), row(0.5, [sign * (1e308 / 4.0)])]
  outcome = draw_rows(rows, () => number).balances[0]
  expect outcome.total == (1.0 + sign) * (1e308 / 4.0)
  expect outcome.estimate.is_finite() and outcome.imbalance == outcome.estimate - outcome.total
  expect draw_rows(rows + [row(1.0, [1e293])], no_numbers) fails Invalid.too_large(0)
}

test "by groups, a refusal is about the first bad record in the whole list" {
  rows = [row(0.5, [1.0]), row(0.0, [1.0]), row(0.5, [F64.infinity()])]
  labels: List<Text> = ["a", "b", "a"]
  expect draw_groups(rows, labels, no_numbers) fails Invalid.probability(1)
}

test "feature counts and overflow are judged across groups" {
  labels: List<Text> = ["a", "b"]
  (uneven, huge) = ([row(0.5, [1.0]), row(0.5, [])], [row(0.5, [4e307]), row(0.5, [4e307])])
  expect draw_groups(uneven, labels, () => 0.5) fails Invalid.feature_count(1)
  expect draw_groups(huge, labels, () => 0.5) fails Invalid.too_large(0)
}

fn invalid_from(attempt: fn() fails Invalid | BadRandomNumber) -> Invalid? {
  attempt() catch Invalid(refusal) { return refusal }
  none
}

test "a draw by groups refuses what `draw` does, before any label or random number" {
  sound = row(0.5, [1.0, 1.0])
  faulty = [
    row(1.5, [1.0, 1.0]),
    row(0.5, [1.0]),
    row(1.0, [1.0, F64.nan()]),
    row(0.5, [1.0, 6e307]),
  ]
  var rows = [copy sound] + List.filled_by(2, _ => (faulty[..] + [copy sound])[each(0..5)])
  rows.push(faulty[each(0..4)])

  expected = invalid_from(() => { _ = draw_rows(rows, () => 0.5) })

  expect expected is not none
    and expected == invalid_from(() => {
      _ = cube.draw_by_groups(
        rows,
        _ => no_label(),
        each_row => each_row.probability,
        each_row => each_row.features,
        no_numbers,
      )
    })
}

test "all four draws refuse a record for its probability, then its feature count, then a value" {
  cases: List<(Row, Invalid)> = [
    (row(0.0, [F64.nan()]), :probability(1)),
    (row(0.5, [F64.nan()]), :feature_count(1)),
    (row(0.5, [F64.nan(), F64.infinity()]), :not_finite(1, 0)),
  ]

  (faulty, expected) = cases[each(0..3)]
  plan = Plan.of([row(0.5, [1.0, 1.0]), faulty], is_grouped: each(false, true))
  expect plan.draw(no_numbers) fails Invalid(refusal) and refusal == expected
  expect plan.draw_within([], no_numbers) fails Invalid(refusal) and refusal == expected
}

test "a feature that's too large is refused before a bad limit" {
  plan = Plan.of(List.filled(2, row(0.5, [4e307])), is_grouped: each(false, true))
  expect plan.draw_within([-1.0], no_numbers) fails Invalid.too_large(0)
}
