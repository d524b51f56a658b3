import ./fixtures { population_of }
import /tests/support/rows { row }

test "each record keeps its own numbers" {
  population = population_of([row(0.5, [1.0, -2.0]), row(1.0, [0.0, 4.0])])
  expect population.probabilities == [0.5, 1.0] and population.feature_count == 2
  expect population.features(0) == [1.0, -2.0] and population.features(1) == [0.0, 4.0]
}

test "a subset has the records that were asked for, in that order" {
  rows = [row(0.5, [1.0, -2.0]), row(1.0, [0.0, 4.0]), row(0.1, [7.0, 8.0])]
  expect population_of(rows).subset([2, 0]) == population_of([rows[2], rows[0]])
}

test "there may be no records, or no features" {
  expect population_of([]).size() == 0 and population_of([]).feature_count == 0
  expect population_of([row(0.5, [])]).features(0).is_empty()
}

test "a probability has to be above 0 and at most 1" {
  bad = each(0.0, -0.0, -0.5, 1.0 + F64.epsilon(), F64.infinity(), F64.nan())
  expect population_of([row(0.5, [1.0]), row(bad, [1.0])]) fails :probability(1)
}

test "the smallest positive probability is accepted" {
  smallest = F64.from_bits(1)
  expect population_of([row(smallest, [smallest, 0.0])]).probabilities == [smallest]
}

test "every record has as many features as the first" {
  expect population_of([row(0.5, [1.0]), row(0.5, [1.0, 2.0])]) fails :feature_count(1)
  expect population_of([row(0.5, [1.0]), row(0.5, [])]) fails :feature_count(1)
  expect population_of([row(0.5, []), row(0.5, [1.0])]) fails :feature_count(1)
}

test "a feature has to be finite" {
  bad = each(F64.nan(), F64.infinity(), -F64.infinity())
  expect population_of([row(0.5, [1.0, 2.0, bad])]) fails :not_finite(0, 2)
}

test "a feature is refused if some sample's estimate could overflow" {
  expect population_of([row(1e-10, [1.0, 1e300])]) fails :too_large(1)
  expect population_of([row(0.5, [4e307]), row(0.5, [-4e307])]) fails :too_large(0)
  expect population_of([row(0.5, [4e307])]) succeeds
}

test "a refusal says where the trouble is" {
  expect "{Invalid.probability(3)}" == "record 3 needs a probability above 0 and at most 1"
  expect "{Invalid.feature_count(3)}" == "record 3 doesn't have as many features as record 0"
  expect "{Invalid.not_finite(3, 1)}" == "feature 1 of record 3 isn't a finite number"
  expect "{Invalid.too_large(1)}" == "feature 1 could overflow when it's weighted and added up"
}
