// Works out the exact chance of each sample through the public interface, by finding which of the
// caller's random numbers lead to it. So these tests cover the code that turns numbers into
// decisions, which the walk's own tests go around.
//
// They take it that a draw of n uncertain records uses n - 1 numbers to put them in order, and that
// each later number makes a choice between two ways, with the lower numbers going one way.
import cube { BadRandomNumber, Sample }
import random
import ../src/fixtures { almost_one, any_labels, any_rows, shuffle_numbers, vanishing_rows }
import ./support/draws { Plan }
import ./support/rows { Row, rounding_bound, row }

type FewRecords = Int where 1 <= it <= 6
type FeatureCount = Int where 0 <= it <= 4

// A uniform F64 is one of this many evenly spaced numbers.
const number_count = 1 << 53

// One way that a draw can go, and some random numbers that take it there.
data Outcome { numbers: List<F64>, sample: Sample, chance: F64 }

// Returns none if the draw needs more numbers than these.
fn sample_from(plan: Plan, numbers: [F64]) -> Sample? {
  var used = 0
  plan.draw(() => {
    used += 1
    numbers.get(used - 1) else F64.nan()
  }) catch BadRandomNumber(_) {
    return none
  }
}

// Whether the outcome stays the same when one of its numbers is replaced.
fn Outcome.survives(self, plan: Plan, at: Size, number: F64) -> Bool {
  var numbers = @numbers
  numbers[at] = number
  sample_from(plan, numbers) == @sample
}

// Returns the share of all random numbers that pass a test, which passes 0 and fails the largest.
fn share_passing(passes: fn(F64) -> Bool) -> F64 {
  var low = 0, high = number_count - 1
  while high - low > 1 {
    middle = (low + high) / 2
    if passes(F64(middle) / F64(number_count)) { low = middle } else { high = middle }
  }

  F64(high) / F64(number_count)
}

// Returns every way that a draw can go on from these numbers, which have to include the order's.
fn outcomes_after(plan: Plan, numbers: [F64]) -> List<Outcome> {
  if sample_from(plan, numbers) is some(sample) {
    return [Outcome { numbers, sample, chance: 1.0 }]
  }

  // If the next number changes no outcome, its choice is too lopsided to ever go the other way.
  next = numbers.size
  low = outcomes_after(plan, numbers + [0.0])
  sensitive =
    low.first_where(outcome => not outcome.survives(plan, next, almost_one)) else return low

  share = share_passing(number => sensitive.survives(plan, next, number))
  scaled(low, share) + scaled(outcomes_after(plan, numbers + [almost_one]), 1.0 - share)
}

fn scaled(outcomes: [Outcome], share: F64) -> List<Outcome> {
  outcomes.map(outcome => Outcome { ..outcome, chance: outcome.chance * share })
}

// Any order has to give the right probabilities, so this tries a random one.
fn expect_stated_probabilities(edit rng: random.Rng, rows: [Row], labels: List<Int>? = none) {
  uncertain = rows.count(each_row => each_row.probability < 1.0)
  outcomes = outcomes_after(Plan { rows, labels }, List.filled_by(uncertain - 1, _ => rng.float()))
  for record, each_row in rows {
    chance =
      outcomes.filter(outcome => outcome.sample.chosen.has(record)).sum(outcome => outcome.chance)

    // There's at most one choice per record, and each is only as fine as the numbers' spacing.
    spacing_error = F64(uncertain) / F64(number_count)
    expect chance.is_near(each_row.probability, 1e-10 * each_row.probability + spacing_error)
  }
}

test "the share of random numbers that choose a record is its probability" (
  seed: u32,
  count: FewRecords,
  feature_count: FeatureCount,
) {
  var rng = random.new(seed)
  rows = [row(1.0, List.filled(feature_count, 3.0))] + any_rows(edit rng, count, feature_count)
  expect_stated_probabilities(edit rng, rows)
}

test "by groups too, the share of random numbers that choose a record is its probability" (
  seed: u32,
  count: FewRecords,
  feature_count: FeatureCount,
) {
  var rng = random.new(seed)
  rows = [row(1.0, List.filled(feature_count, 3.0))] + any_rows(edit rng, count, feature_count)
  labels = any_labels(edit rng, rows.size)
  expect_stated_probabilities(edit rng, rows, labels)
}

test "a rare record gets its chance in a group whose share is all but whole" {
  var rng = random.new(2027)
  rare = 10.0.powi(-each(1..=15))
  rows = [row(rare, [each(0.0, 1.0)]), row(0.5, [1.0]), row(0.5, [2.0]), row(0.3, [2.0])]
  expect_stated_probabilities(edit rng, rows, [0, 0, 0, 1])
}

test "a rare record gets its chance, and so does a nearly certain one" {
  var rng = random.new(2027)
  rare = 10.0.powi(-each(1..=15))

  // The flight decides a record whose feature is 0, and the landing decides one that's alone.
  feature = each(0.0, 1.0)
  expect_stated_probabilities(edit rng, [row(rare, [feature])])
  expect_stated_probabilities(edit rng, [row(1.0 - rare, [feature])])
  expect_stated_probabilities(edit rng, [row(rare, [feature]), row(0.5, [1.0]), row(0.3, [2.0])])
}

// Returns the chance of each sample of uncertain rows over every order that they can be visited in,
// when they're passed to the draw in the order that `listing` gives.
fn design(rows: [Row], listing: [Size], labels: List<Int>?) -> Map<List<Size>, F64> {
  listed = Plan {
    rows: listing.map(record => rows[record]),
    labels: labels.map(label_of => listing.map(record => label_of[record])),
  }

  orders = shuffle_numbers(rows.size, 0.5)
  var chances = Map<List<Size>, F64>()
  for numbers in orders {
    for outcome in outcomes_after(listed, numbers) {
      sample = outcome.sample.chosen.map(position => listing[position]).sorted()
      chances.get_or_insert(sample, 0.0) += outcome.chance / F64(orders.size)
    }
  }

  chances
}

test "each sample is as likely however the records are listed" {
  rows = [row(0.2, [0.2, 5.0]), row(0.5, [0.5, -1.0]), row(0.6, [0.6, 2.0]), row(0.9, [0.9, 7.0])]

  // Swapping two records and rotating them all can make any other listing between them.
  labels: List<Int>? = each(none, [0, 1, 0, 1], [0, 1, 1, 2], [0, 1, 2, 3])
  relisted = design(rows, each([1, 0, 2, 3], [1, 2, 3, 0]), labels)
  original = design(rows, [0, 1, 2, 3], labels)
  expect relisted.size == original.size
  for sample, chance in original {
    expect (relisted.get(sample) else 0.0).is_near(chance, 1e-12)
  }
}

// The walk's rounding errors are multiplied by its weights, and a weight only gets large in an
// unlikely draw. So an outcome's floating-point error may grow as its chance falls, but no faster.
// That says little of a population with many outcomes, so their average error is limited too.
fn expect_outcomes_balanced(rows: [Row], outcomes: [Outcome]) {
  for feature in 0..rows[0].features.size {
    magnitude = rows.sum(each_row => each_row.features[feature].abs())
    var average = 0.0
    for outcome in outcomes {
      error = unexplained_imbalance(rows, outcome.sample, feature)
      expect error <= (1e-10 + 1e-12 / outcome.chance) * magnitude
      average += outcome.chance * error
    }

    expect average <= 1e-11 * magnitude
  }
}

fn unexplained_imbalance(rows: [Row], sample: Sample, feature: Size) -> F64 {
  rounding = rounding_bound(rows, sample.rounded, feature, feature + 1)
  excess = sample.balances[feature].imbalance.abs() - rounding
  if excess < 0.0 { 0.0 } else { excess }
}

test "totals are reproduced in every outcome, however unlikely" (
  seed: u32,
  count: FewRecords,
  feature_count: FeatureCount,
  is_vanishing: Bool,
) {
  var rng = random.new(seed)
  rows = if is_vanishing {
    vanishing_rows(edit rng, count, feature_count)
  } else {
    any_rows(edit rng, count, feature_count)
  }

  expect_outcomes_balanced(
    rows,
    outcomes_after(Plan { rows }, List.filled_by(count - 1, _ => rng.float())),
  )
}

// The first feature ends up off by 1.2e-6 if the rare records are both chosen.
test "two rare records that cancel each other can magnify a third's rounding error" {
  rows = [
    row(0.9999988183096012, [-1.0, 1.0]),
    row(6.446142199155066e-25, [0.0, 1.0]),
    row(3.873377382158267e-20, [0.0, -1.0]),
  ]

  expect_outcomes_balanced(rows, outcomes_after(Plan { rows }, [almost_one, almost_one]))
}
