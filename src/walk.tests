import random
import ./fixtures { Paths, any_rows, current_weights, keeps_total, population_of, vanishing_rows }
import /tests/support/rows { Row, positions, row }

type FewRecords = Int where 0 <= it <= 8
type FeatureCount = Int where 0 <= it <= 5

fn fly_in_order(rows: [Row], happens: fn(F64) -> Bool) -> Walk {
  Walk.fly(population_of(rows), positions(rows.size), happens)
}

fn Walk.weights(self, rows: [Row]) -> List<F64> { current_weights(rows, @is_chosen, @walkers) }

test "a step goes as far as it can, and the longer way is the less likely" {
  rows = [row(0.5, [1.0]), row(0.8, [1.0])]
  is_long = each(true, false)
  walk = fly_in_order(rows, chance => {
    expect chance.is_near(0.2, 1e-15)
    is_long
  })

  expect walk.weights(rows) == if is_long { [2.0, 0.0] } else { [0.75, 1.25] }
}

test "two records that reach their limits together are both decided" {
  is_long = each(true, false)
  walk = fly_in_order([row(0.3, [0.3]), row(0.7, [0.7])], _ => is_long)
  expect walk.undecided().is_empty() and walk.is_chosen == [is_long, not is_long]
}

test "a probability counts as 0 or 1 when it comes within 1e-12, and no sooner" {
  // These add up to a whole number. In the second, a weight can grow large before it falls, and in
  // the third it can fall in two steps.
  var probabilities: List<F64> = each([0.5, 0.5], [1e-6, 0.5 - 1e-6, 0.5], [0.5, 0.501, 0.999])
  (gap, left_over) = each((1e-13, 0), (-1e-13, 0), (5e-12, 1), (-5e-12, 1))
  probabilities[probabilities.size - 1] += gap

  var paths = Paths.new()
  rows = probabilities.map(probability => row(probability, [probability]))
  loop {
    expect fly_in_order(rows, chance => paths.happens(chance)).undecided().size == left_over
    if not paths.next() { break }
  }
}

test "the flight keeps every total, and leaves at most one record per feature" (
  seed: u32,
  count: u8,
  feature_count: FeatureCount,
) {
  var rng = random.new(seed)
  rows = any_rows(edit rng, count, feature_count)
  walk = fly_in_order(rows, chance => rng.chance(chance))
  expect walk.undecided().size <= feature_count
  for feature in 0..feature_count { expect keeps_total(rows, walk.weights(rows), feature) }
}

test "features that repeat others leave no more records undecided" (seed: u32) {
  var rng = random.new(seed)
  rows = List.filled_by(50, _ => {
    (x, y) = (rng.normal(), rng.normal())
    row(0.3, [x, y, 0.1 * x - 0.7 * y, 0.0, x])
  })

  expect fly_in_order(rows, chance => rng.chance(chance)).undecided().size == 2
}

test "over all of the flight's paths, each weight averages 1" (
  seed: u32,
  count: FewRecords,
  feature_count: FeatureCount,
) {
  var rng = random.new(seed), paths = Paths.new(), means = List.filled(count, 0.0)
  rows = any_rows(edit rng, count, feature_count)
  loop {
    walk = fly_in_order(rows, chance => paths.happens(chance))
    for i, weight in walk.weights(rows) { means[i] += paths.probability * weight }
    if not paths.next() { break }
  }

  for mean in means { expect mean.is_near(1.0, 1e-10) }
}

test "the landing keeps the earlier features' totals as it gives up each later one" (
  seed: u32,
  count: u8,
  feature_count: FeatureCount,
) {
  var rng = random.new(seed)
  rows = any_rows(edit rng, count, feature_count)
  var walk = fly_in_order(rows, chance => rng.chance(chance))
  var kept = Prefixes.new(walk.walkers.map(walker => walker.features), feature_count)
  while not walk.undecided().is_empty() {
    kept_before = kept.dimension()
    walk.step_or_relax(edit kept, chance => rng.chance(chance))
    if kept.dimension() < kept_before {
      expect kept.dimension() == kept_before - 1 and walk.undecided().size <= kept_before
    }

    for feature in 0..kept.dimension() { expect keeps_total(rows, walk.weights(rows), feature) }
  }
}

fn expect_stated_probabilities(rows: [Row]) {
  var paths = Paths.new(), chances = List.filled(rows.size, 0.0)
  loop {
    var walk = fly_in_order(rows, chance => paths.happens(chance))
    walk.land(chance => paths.happens(chance))
    for i, is_chosen in walk.is_chosen {
      if is_chosen { chances[i] += paths.probability }
    }

    if not paths.next() { break }
  }

  // The error is relative, so this holds a probability of 1e-12 to ten digits.
  for i, chance in chances { expect (chance / rows[i].probability).is_near(1.0, 1e-10) }
}

test "over all paths to a landing, each record is chosen with its probability" (
  seed: u32,
  count: FewRecords,
  feature_count: FeatureCount,
) {
  var rng = random.new(seed)
  expect_stated_probabilities(any_rows(edit rng, count, feature_count))
}

test "the walk honours probabilities as small as 1e-250" (
  seed: u32,
  count: FewRecords,
  feature_count: FeatureCount,
) {
  var rng = random.new(seed)
  expect_stated_probabilities(vanishing_rows(edit rng, count, feature_count))
}
