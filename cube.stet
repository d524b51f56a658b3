// Balanced sampling by the cube method: draws a random sample that honours each record's inclusion
// probability, while keeping estimated totals close to the population's on chosen features.
//
// Each draw has its own claims, since those are what its callers can rely on. `draw` and
// `draw_by_groups` claim why records are refused and which are rounded, and `draw_by_groups` also
// what it says of each group. The two with limits claim that those are settled first, and what a
// refusal names.

pub module

import ./src/balance
import ./src/grouping { Grouping }
import ./src/limits { check_limits, is_sound_limit }
import ./src/population { Population, is_sound_record, weighted_total }
import ./src/positions { are_ascending_positions }
import ./src/randomness { check_number, happens, next_number, scaled_below, visiting_order }
import ./src/report
import ./src/strata { Outcome }
import ./src/walk { Walk }

pub type BadLimit = limits.BadLimit
pub type BadRandomNumber = randomness.BadRandomNumber
pub type Balance = balance.Balance
pub type Group<Label> = report.Group<Label>
pub type GroupedSample<Label> = report.GroupedSample<Label>
pub type Invalid = population.Invalid
pub type LimitTooTight = limits.LimitTooTight
pub type Sample = report.Sample

// Draws a balanced sample.
//
// `probability_of` gives the chance that a record is chosen, which is above 0 and at most 1.
// `features_of` gives the numbers whose totals should be reproduced, most important first. To fix
// the sample's size, make the probability the first of them. Each is called once for each record.
//
// `uniform` gives independent random numbers that are at least 0 and below 1. It's called at most
// twice for each record, and not until every record has been accepted.
pub fn draw<T>(
  records: [T],
  probability_of: fn(T) -> F64,
  features_of: fn(T) -> List<F64>,
  uniform: fn() -> F64,
) -> Sample fails Invalid | BadRandomNumber {
  claim terminates
  claim never panics except [scaled_below]

  // A sample only comes from numbers that make sense.
  claim if succeeds {
    every record in records {
      is_sound_record(probability_of(record), features_of(record), result.balances.size)
    }
  }

  // A record is only blamed for a fault that it has.
  claim if fails Invalid.probability(i) { not (0.0 < probability_of(records[i]) <= 1.0) }
  claim if fails Invalid.feature_count(i) {
    features_of(records[i]).size != features_of(records[0]).size
  }

  claim if fails Invalid.not_finite(i, feature) { not features_of(records[i])[feature].is_finite() }

  // That's the first record with such a fault.
  claim if fails Invalid.probability(i) | Invalid.feature_count(i) | Invalid.not_finite(i, _) {
    every record in records[..i] {
      is_sound_record(probability_of(record), features_of(record), features_of(records[0]).size)
    }
  }

  // A feature is too large just when its records' swings add up to over 1e308.
  claim if succeeds {
    every feature in 0..result.balances.size {
      weighted_total(records, probability_of, features_of, feature) <= 1e308
    }
  }

  claim if fails Invalid.too_large(feature) {
    any last in 0..records.size {
      weighted_total(records[..=last], probability_of, features_of, feature) > 1e308
    }
  }

  // A bad random number never leads to a sample.
  claim if succeeds { check_number never failed }

  // A refused population uses no random numbers.
  claim if fails Invalid(_) { next_number never called }

  // A sample has only real records, none of them twice, and all of those that are certain.
  claim if succeeds { are_ascending_positions(result.chosen, records.size) }
  claim if succeeds {
    every i, record in records {
      if probability_of(record) == 1.0 { result.chosen.has(i) }
    }
  }

  // At most one record per feature is rounded. Those are real, different and uncertain.
  claim if succeeds { result.rounded.size <= result.balances.size }
  claim if succeeds { are_ascending_positions(result.rounded, records.size) }
  claim if succeeds {
    every i in result.rounded { probability_of(records[i]) < 1.0 }
  }

  draw_from(Population.of(records, probability_of, features_of), uniform)
}

// Draws the sample that `draw` would, but only if no sample could be further off than `limits`.
//
// Those are the largest imbalances that are acceptable, in the features' order and units. Infinity
// means no limit, and features past the end of the list have none.
//
// A record's swing in a feature is its magnitude ÷ its probability. A feature's worst case is the
// sum of the uncertain records' largest swings: one for the first feature, two for the second, and
// so on. A limit under that is too tight, which is decided before `uniform` is called, so trying
// again won't help.
pub fn draw_within<T>(
  records: [T],
  probability_of: fn(T) -> F64,
  features_of: fn(T) -> List<F64>,
  limits: [F64],
  uniform: fn() -> F64,
) -> Sample fails Invalid | BadLimit | LimitTooTight | BadRandomNumber {
  claim terminates
  claim never panics except [scaled_below]

  // Limits are settled before any random number is used, so they can't favour any sample.
  claim before next_number(_) { check_limits returned _ }
  claim if fails Invalid(_) | BadLimit(_) | LimitTooTight(_) { next_number never called }

  // A bad random number never leads to a sample.
  claim if succeeds { check_number never failed }

  // A sample only comes from records and limits that make sense.
  claim if succeeds {
    every record in records {
      is_sound_record(probability_of(record), features_of(record), result.balances.size)
    }
  }

  claim if succeeds {
    every i in 0..limits.size {
      is_sound_limit(limits, i, records.size, result.balances.size)
    }
  }

  // A bad record is refused before any limit.
  claim if fails BadLimit(_) | LimitTooTight(_) {
    every record in records {
      is_sound_record(probability_of(record), features_of(record), features_of(records[0]).size)
    }
  }

  // A sample has only real records, none of them twice, and all of those that are certain.
  claim if succeeds { are_ascending_positions(result.chosen, records.size) }
  claim if succeeds {
    every i, record in records {
      if probability_of(record) == 1.0 { result.chosen.has(i) }
    }
  }

  // It rounds no more records than the limits were judged by.
  claim if succeeds { result.rounded.size <= result.balances.size }

  // The caller is never told to raise a probability that's already 1.
  claim if fails LimitTooTight { record, .. } { probability_of(records[record]) < 1.0 }
  claim if fails LimitTooTight { to_make_certain, .. } {
    every record in to_make_certain { probability_of(records[record]) < 1.0 }
  }

  population = Population.of(records, probability_of, features_of)
  check_limits(population, limits, rounded_per_feature: 1)
  draw_from(population, uniform)
}

// Draws a sample that's balanced within each group, and over the whole population.
//
// Records form a group if `label_of` gives them equal labels, and it's called once for each record.
// A group's size is fixed without any feature. The other arguments are as for `draw`.
pub fn draw_by_groups<T, Label: Key>(
  records: [T],
  label_of: fn(T) -> Label,
  probability_of: fn(T) -> F64,
  features_of: fn(T) -> List<F64>,
  uniform: fn() -> F64,
) -> GroupedSample<Label> fails Invalid | BadRandomNumber {
  claim terminates
  claim never panics except [scaled_below]

  // A sample only comes from numbers that make sense.
  claim if succeeds {
    every record in records {
      is_sound_record(probability_of(record), features_of(record), result.balances.size)
    }
  }

  // A record is only blamed for a fault that it has.
  claim if fails Invalid.probability(i) { not (0.0 < probability_of(records[i]) <= 1.0) }
  claim if fails Invalid.feature_count(i) {
    features_of(records[i]).size != features_of(records[0]).size
  }

  claim if fails Invalid.not_finite(i, feature) { not features_of(records[i])[feature].is_finite() }

  // That's the first record with such a fault.
  claim if fails Invalid.probability(i) | Invalid.feature_count(i) | Invalid.not_finite(i, _) {
    every record in records[..i] {
      is_sound_record(probability_of(record), features_of(record), features_of(records[0]).size)
    }
  }

  // A feature is too large just when its records' swings add up to over 1e308.
  claim if succeeds {
    every feature in 0..result.balances.size {
      weighted_total(records, probability_of, features_of, feature) <= 1e308
    }
  }

  claim if fails Invalid.too_large(feature) {
    any last in 0..records.size {
      weighted_total(records[..=last], probability_of, features_of, feature) > 1e308
    }
  }

  // A sample has only real records, none of them twice, and all of those that are certain.
  claim if succeeds { are_ascending_positions(result.chosen, records.size) }
  claim if succeeds {
    every i, record in records {
      if probability_of(record) == 1.0 { result.chosen.has(i) }
    }
  }

  // At most two records per feature are rounded. Those are real, different and uncertain.
  claim if succeeds { result.rounded.size <= 2 * result.balances.size }
  claim if succeeds { are_ascending_positions(result.rounded, records.size) }
  claim if succeeds {
    every i in result.rounded { probability_of(records[i]) < 1.0 }
  }

  // Each label is listed once, with its count of records.
  claim if succeeds {
    every record in records {
      any group in result.groups { group.label == label_of(record) }
    }
  }

  claim if succeeds { result.groups.all_distinct(group => group.label) }
  claim if succeeds {
    every group in result.groups {
      0 < group.record_count == records.count(record => label_of(record) == group.label)
    }
  }

  // A group's chosen records are just those of the sample that have its label.
  claim if succeeds {
    every group in result.groups {
      are_ascending_positions(group.chosen, records.size) and every i, record in records {
        group.chosen.has(i) == (result.chosen.has(i) and label_of(record) == group.label)
      }
    }
  }

  // A group rounds at most one record per feature, plus one. Those are its own, and uncertain.
  claim if succeeds {
    every group in result.groups {
      group.rounded.size <= result.balances.size + 1
        and are_ascending_positions(group.rounded, records.size)
        and every i in group.rounded {
          label_of(records[i]) == group.label and probability_of(records[i]) < 1.0
        }
    }
  }

  population = Population.of(records, probability_of, features_of)
  grouping = Grouping.of(records, label_of)
  outcome = decide_groups(population, grouping.group_of, grouping.groups.size, uniform)
  report.describe_grouped_sample(population, grouping.groups, outcome)
}

// Draws the sample that `draw_by_groups` would, but only if no sample could be further off than
// `limits`. Those are as for `draw_within`, and are on the whole population's totals. By groups, a
// worst case has twice as many swings: two for the first feature, four for the second, and so on.
pub fn draw_by_groups_within<T, Label: Key>(
  records: [T],
  label_of: fn(T) -> Label,
  probability_of: fn(T) -> F64,
  features_of: fn(T) -> List<F64>,
  limits: [F64],
  uniform: fn() -> F64,
) -> GroupedSample<Label> fails Invalid | BadLimit | LimitTooTight | BadRandomNumber {
  claim terminates
  claim never panics except [scaled_below]

  // Limits are settled before any random number is used, so they can't favour any sample.
  claim before next_number(_) { check_limits returned _ }
  claim if fails Invalid(_) | BadLimit(_) | LimitTooTight(_) { next_number never called }

  // A sample only comes from records and limits that make sense.
  claim if succeeds {
    every record in records {
      is_sound_record(probability_of(record), features_of(record), result.balances.size)
    }
  }

  claim if succeeds {
    every i in 0..limits.size {
      is_sound_limit(limits, i, records.size, result.balances.size)
    }
  }

  // A bad record is refused before any limit.
  claim if fails BadLimit(_) | LimitTooTight(_) {
    every record in records {
      is_sound_record(probability_of(record), features_of(record), features_of(records[0]).size)
    }
  }

  // A sample has only real records, none of them twice, and all of those that are certain.
  claim if succeeds { are_ascending_positions(result.chosen, records.size) }
  claim if succeeds {
    every i, record in records {
      if probability_of(record) == 1.0 { result.chosen.has(i) }
    }
  }

  // It rounds no more records than the limits were judged by.
  claim if succeeds { result.rounded.size <= 2 * result.balances.size }

  // The caller is never told to raise a probability that's already 1.
  claim if fails LimitTooTight { record, .. } { probability_of(records[record]) < 1.0 }
  claim if fails LimitTooTight { to_make_certain, .. } {
    every record in to_make_certain { probability_of(records[record]) < 1.0 }
  }

  population = Population.of(records, probability_of, features_of)
  check_limits(population, limits, rounded_per_feature: 2)
  grouping = Grouping.of(records, label_of)
  outcome = decide_groups(population, grouping.group_of, grouping.groups.size, uniform)
  report.describe_grouped_sample(population, grouping.groups, outcome)
}

fn draw_from(population: Population, uniform: fn() -> F64) -> Sample fails BadRandomNumber {
  claim if succeeds {
    result.rounded.size <= result.balances.size == population.feature_count
  }

  claim if succeeds { are_ascending_positions(result.chosen, population.size()) }
  claim if succeeds {
    every i in 0..population.size() {
      if population.is_certain(i) { result.chosen.has(i) }
    }
  }

  claim if succeeds { are_ascending_positions(result.rounded, population.size()) }
  claim if succeeds {
    every i in result.rounded { not population.is_certain(i) }
  }

  claim if succeeds { check_number never failed }

  order = visiting_order(population, uniform)
  var cube_walk = Walk.fly(population, order, chance => happens(chance, uniform))
  rounded = cube_walk.undecided()
  cube_walk.land(chance => happens(chance, uniform))
  report.describe_sample(population, cube_walk.is_chosen, rounded)
}

fn decide_groups(
  population: Population,
  group_of: [Size],
  group_count: Size,
  uniform: fn() -> F64,
) -> Outcome fails BadRandomNumber {
  proved require group_of.size == population.size() and group_of.all(group => group < group_count)

  claim if succeeds { result.fits(population, group_count) }

  order = visiting_order(population, uniform)
  strata.decide(population, group_of, group_count, order, chance => happens(chance, uniform))
}
