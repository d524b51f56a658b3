// Made-up populations and other helpers that the tests share.
import math
import random
import ./population { Population }
import ./walker { Walker }
import /tests/support/rows { Row, row }

// The largest random number.
pub const almost_one = 1.0 - F64.epsilon() / 2.0

pub fn population_of(rows: [Row]) -> Population {
  Population.of(rows, each_row => each_row.probability, each_row => each_row.features)
}

// Returns rows with small whole features, so that ties, zeros and repeated records are common.
// Every probability is below 1.
pub fn tied_rows(edit rng: random.Rng, count: Size, feature_count: Size) -> List<Row> {
  List.filled_by(count, _ => {
    probability = [0.5, 0.25, 0.75, 0.1, 1.0 / 3.0][rng.below(5)]
    row(probability, List.filled_by(feature_count, _ => F64(rng.between(-1, 2))))
  })
}

// Returns rows with extreme probabilities below 1, and features that have outliers, come in very
// different units and nearly repeat each other.
pub fn awkward_rows(edit rng: random.Rng, count: Size, feature_count: Size) -> List<Row> {
  units = List.filled_by(feature_count, _ => 10.0.powi(rng.between(-150, 150)))
  List.filled_by(count, _ => {
    small = 0.9 * 10.0.pow(-12.0 * rng.float())
    probability = [small, 1.0 - small, 0.05 + 0.9 * rng.float()][rng.below(3)]
    common = rng.normal()
    features = units.map(unit => {
      outlier = rng.normal() * 10.0.powi(rng.between(-12, 12))
      unit * [0.0, probability, common, common + 1e-11 * rng.normal(), outlier][rng.below(5)]
    })

    row(probability, features)
  })
}

// Returns rows whose probabilities, and whose values within one feature, span so many powers of ten
// that their squares underflow.
pub fn vanishing_rows(edit rng: random.Rng, count: Size, feature_count: Size) -> List<Row> {
  List.filled_by(count, _ => {
    probability = 0.9 * 10.0.pow(-[1.0, 16.0, 250.0][rng.below(3)] * rng.float())
    row(probability, List.filled_by(feature_count, _ => {
      [0.0, probability, rng.normal(), rng.normal() * 10.0.powi(-rng.below(300))][rng.below(4)]
    }))
  })
}

pub fn any_rows(edit rng: random.Rng, count: Size, feature_count: Size) -> List<Row> {
  if rng.chance(0.5) {
    tied_rows(edit rng, count, feature_count)
  } else {
    awkward_rows(edit rng, count, feature_count)
  }
}

// Returns a label for each record. There may be one group, or one per record.
pub fn any_labels(edit rng: random.Rng, count: Size) -> List<Int> {
  group_count = rng.between(1, 2 * count + 1) / rng.between(1, 8) + 1
  List.filled_by(count, _ => rng.below(group_count))
}

// Returns each record's weight, partway through a walk or a pool.
pub fn current_weights<Tag>(rows: [Row], is_chosen: [Bool], walkers: [Walker<Tag>]) -> List<F64> {
  var weights = List.filled_by(rows.size, i => {
    if is_chosen[i] { 1.0 / rows[i].probability } else { 0.0 }
  })

  for walker in walkers { weights[walker.record] = walker.weight.value }
  weights
}

pub fn keeps_total(rows: [Row], weights: [F64], feature: Size) -> Bool {
  values = rows.map(each_row => each_row.features[feature])
  error = math.exact_dot(weights, values) - math.exact_sum(values)
  error.abs() <= 1e-10 * values.sum(value => value.abs())
}

// Expects the combination to cancel, to within a small share of the lengths that went into it, or
// to within `floor`.
pub fn expect_dependency(vectors: [List<F64>], coefficients: [F64], floor: F64 = 0.0) {
  expect coefficients.size == vectors.size
  expect coefficients.all(c => c.is_finite()) and coefficients.any(c => c.abs() >= 1.0)

  var scale = 0.0
  for i, vector in vectors {
    scale += coefficients[i].abs() * vector.sum(entry => entry.abs())
  }

  for entry in 0..vectors[0].size {
    left_over = math.exact_dot(coefficients, vectors.map(vector => vector[entry]))
    expect left_over.abs() <= 2e-13 * scale + floor
  }
}

// A shuffle picks one of 2 equal ranges of random numbers, then one of 3, and so on up to `count`.
// Returns numbers for each way to do that, with every number `offset` of the way through its range.
pub fn shuffle_numbers(count: Size, offset: F64) -> List<List<F64>> {
  if count <= 1 { return [[]] }
  shuffle_numbers(count - 1, offset).flat_map(earlier => {
    List.filled_by(count, range => earlier + [(F64(range) + offset) / F64(count)])
  })
}

// Steers a random process down each of its paths in turn, so that a test can add up exact
// probabilities where it would otherwise have to count samples.
pub type Paths { choices: List<Bool> = [], depth: Size = 0, pub readonly probability: F64 = 1.0 }

pub fn Paths.new() -> Paths { Paths {} }

pub fn Paths.happens(edit self, chance: F64) -> Bool {
  expect 0.0 <= chance <= 1.0
  if @depth == @choices.size { @choices.push(chance > 0.0) }
  choice = @choices[@depth]
  @depth += 1
  @probability *= if choice { chance } else { 1.0 - chance }
  choice
}

// Starts the next path, or returns false if there are no more.
pub fn Paths.next(edit self) -> Bool {
  last_true = @choices.find_last_where(choice => choice) else return false
  @choices.truncate(last_true)
  @choices.push(false)
  (@depth, @probability) = (0, 1.0)
  true
}
