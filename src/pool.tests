import random
import ./fixtures {
  Paths, any_labels, any_rows, current_weights, keeps_total, population_of, tied_rows,
  vanishing_rows,
}
import /tests/support/keepable { keepable_features }
import /tests/support/rows { Row, positions, row }

type FewRecords = Int where 0 <= it <= 8
type FeatureCount = Int where 0 <= it <= 5
type ManyFeatures = Int where 0 <= it <= 30

// Returns the positions of each group's records.
fn any_groups(edit rng: random.Rng, count: Size) -> List<List<Size>> {
  labels = any_labels(edit rng, count)
  positions(count).group_by(record => labels[record]).values()
}

// Pools every record of each group, as it was before any walk.
fn fly_all(rows: [Row], groups: [List<Size>], happens: fn(F64) -> Bool) -> Pool {
  leftovers = groups.map(records => {
    records.map(record => Leftover { record, weight: Weight(rows[record].probability) })
  })

  Pool.fly(population_of(rows), leftovers, happens)
}

fn Pool.weights(self, rows: [Row]) -> List<F64> { current_weights(rows, @is_chosen, @members) }

// Whether the group's current probabilities add up to between its share's floor and its ceiling.
fn Pool.keeps_share(self, rows: [Row], group: [Size]) -> Bool {
  weights = @weights(rows)
  share = group.sum(record => rows[record].probability)
  size = group.sum(record => weights[record] * rows[record].probability)
  share.floor() - 1e-10 <= size <= share.ceil() + 1e-10
}

test "two groups' errors cancel" {
  rows = [row(0.5, [1.0]), row(0.5, [3.0]), row(0.5, [1.0]), row(0.5, [3.0])]
  is_long = each(true, false)
  pool = fly_all(rows, [[0, 1], [2, 3]], _ => is_long)
  expect pool.is_chosen == [true, false, false, true]
    or pool.is_chosen == [false, true, true, false]
}

test "a group's last record can trade with another group's" {
  is_long = each(true, false)
  pool = fly_all([row(0.3, [0.3]), row(0.7, [0.7])], [[0], [1]], _ => is_long)
  expect pool.undecided().is_empty() and pool.is_chosen == [is_long, not is_long]
}

test "a feature that only repeats a group's size leaves none of it undecided" (seed: u32) {
  var rng = random.new(seed)
  rows = [0.1, 0.7, 0.3, 0.9].map(probability => row(probability, [3.0 * probability]))
  expect fly_all(rows, [[0, 1, 2, 3]], chance => rng.chance(chance)).undecided().is_empty()
}

test "the flight keeps every total and share, and leaves at most two records per feature" (
  seed: u32,
  count: u8,
  feature_count: FeatureCount,
) {
  var rng = random.new(seed)
  (rows, groups) = (any_rows(edit rng, count, feature_count), any_groups(edit rng, count))
  pool = fly_all(rows, groups, chance => rng.chance(chance))
  expect pool.undecided().size <= 2 * feature_count
  for feature in 0..feature_count { expect keeps_total(rows, pool.weights(rows), feature) }
  for group in groups { expect pool.keeps_share(rows, group) }
}

test "over all of the flight's paths, each weight averages 1" (
  seed: u32,
  count: FewRecords,
  feature_count: FeatureCount,
) {
  var rng = random.new(seed), paths = Paths.new(), means = List.filled(count, 0.0)
  (rows, groups) = (any_rows(edit rng, count, feature_count), any_groups(edit rng, count))
  loop {
    pool = fly_all(rows, groups, chance => paths.happens(chance))
    for i, weight in pool.weights(rows) { means[i] += paths.probability * weight }
    if not paths.next() { break }
  }

  for mean in means { expect mean.is_near(1.0, 1e-10) }
}

test "the landing keeps every share, and the earlier totals as it gives up each later one" (
  seed: u32,
  count: u8,
  feature_count: FeatureCount,
) {
  var rng = random.new(seed)
  (rows, groups) = (any_rows(edit rng, count, feature_count), any_groups(edit rng, count))
  var pool = fly_all(rows, groups, chance => rng.chance(chance))
  var kept = pool.all_features()
  while not pool.undecided().is_empty() {
    kept_before = kept.count()
    pool.step_or_relax(edit kept, chance => rng.chance(chance))
    if kept.count() < kept_before {
      expect kept.count() == kept_before - 1 and pool.undecided().size <= 2 * kept_before
    }

    for feature in 0..kept.count() { expect keeps_total(rows, pool.weights(rows), feature) }
    for group in groups { expect pool.keeps_share(rows, group) }
  }
}

type Stopped {}

// Returns the pool as its landing leaves it after each step, by stopping a copy at the next one.
fn Pool.landing_steps(self, seed: u32) -> List<Pool> {
  var steps = List<Pool>()
  loop {
    var pool = copy self, rng = random.new(seed), taken = 0
    pool.land(chance => {
      if taken > steps.size { fail Stopped {} }
      taken += 1
      rng.chance(chance)
    }) catch _ {
      steps.push(pool)
      continue
    }

    return steps + [pool]
  }
}

// This only watches the weights, and doesn't ask the landing which features it's keeping.
test "the landing keeps each feature until no move could keep it and those before it" (
  seed: u32,
  count: u8,
  feature_count: ManyFeatures,
) {
  var rng = random.new(seed)
  rows = tied_rows(edit rng, Int(count) + 1, feature_count)
  groups = any_groups(edit rng, rows.size)
  flown = fly_all(rows, groups, chance => rng.chance(chance))
  pools = [copy flown] + flown.landing_steps(seed)
  var kept = feature_count
  for step in 1..pools.size {
    undecided = pools[step - 1].undecided()
    movable = groups.map(group => group.filter(record => undecided.has(record)))
    kept = min(kept, keepable_features(rows, movable))
    for feature in 0..kept { expect keeps_total(rows, pools[step].weights(rows), feature) }
  }
}

test "over all paths to a landing, each record is chosen with its probability, even 1e-250" (
  seed: u32,
  count: FewRecords,
  feature_count: FeatureCount,
  is_vanishing: Bool,
) {
  var rng = random.new(seed), paths = Paths.new(), chances = List.filled(count, 0.0)
  groups = any_groups(edit rng, count)
  rows = if is_vanishing {
    vanishing_rows(edit rng, count, feature_count)
  } else {
    any_rows(edit rng, count, feature_count)
  }

  loop {
    var pool = fly_all(rows, groups, chance => paths.happens(chance))
    pool.land(chance => paths.happens(chance))
    for i, is_chosen in pool.is_chosen {
      if is_chosen { chances[i] += paths.probability }
    }

    if not paths.next() { break }
  }

  for i, chance in chances { expect (chance / rows[i].probability).is_near(1.0, 1e-10) }
}
