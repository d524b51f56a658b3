// Balanced sampling by the cube method: draws a random sample that honours each record's inclusion
// probability, while keeping estimated totals close to the population's on chosen features.

pub module

import math
import ./src/balance
import ./src/grouping { Grouping }
import ./src/population { Population }
import ./src/strata
import ./src/walk { Walk }

pub type Balance = balance.Balance
pub type Invalid = population.Invalid

// Records are named by their positions in the population, in ascending order.
pub data Sample {
  chosen: List<Size>,

  // The records that were decided by relaxing features, whether or not they were chosen. There's
  // at most one per feature, and they account for all of the imbalance.
  rounded: List<Size>,

  // One for each feature, in order. It's empty if there were no records to take features from.
  balances: List<Balance>,
}

// A sample that was drawn by groups.
pub data GroupedSample<Label> {
  chosen: List<Size>,

  // As in a Sample, but there can be two per feature, however many groups there are.
  rounded: List<Size>,

  // The whole population's.
  balances: List<Balance>,

  // Every group, even one with nothing chosen, in order of first appearance.
  groups: List<Group<Label>>,
}

// How one group came out. Its records are named by their positions in the whole population.
pub data Group<Label> {
  label: Label,
  record_count: Size,

  // The sum of its probabilities. That many of its records are chosen, rounded down or up.
  share: F64,
  chosen: List<Size>,

  // The records that account for all of the group's own imbalance, whether or not they were chosen.
  // There's at most one per feature, plus one.
  rounded: List<Size>,
  balances: List<Balance>,
}

// A good random number is never blamed.
pub data BadRandomNumber { value: F64 } where not (0.0 <= value < 1.0)

BadRandomNumber is Shown {
  fn text(self) -> Text {
    "a random number has to be at least 0 and below 1, but one was {@value}"
  }
}

// Draws a balanced sample.
//
// `probability_of` gives the chance that a record is chosen, which is above 0 and at most 1.
// `features_of` gives the numbers whose totals should be reproduced, most important first. To fix
// the sample's size, make the probability the first of them. Each is called once for each record.
//
// `uniform` gives independent random numbers that are at least 0 and below 1. It's called at most
// twice for each record, and not until every record has been accepted.
pub fn draw<T>(
  records: [T],
  probability_of: fn(T) -> F64,
  features_of: fn(T) -> List<F64>,
  uniform: fn() -> F64,
) -> Sample fails Invalid | BadRandomNumber {
  claim terminates
  claim never panics except [scaled_below]

  // A sample only comes from numbers that make sense.
  claim if succeeds {
    every record in records {
      0.0 < probability_of(record) <= 1.0
        and features_of(record).size == result.balances.size
        and features_of(record).all(value => value.is_finite())
    }
  }

  // A record is only blamed for a fault that it has.
  claim if fails Invalid.probability(i) { not (0.0 < probability_of(records[i]) <= 1.0) }
  claim if fails Invalid.feature_count(i) {
    features_of(records[i]).size != features_of(records[0]).size
  }

  claim if fails Invalid.not_finite(i, feature) { not features_of(records[i])[feature].is_finite() }

  // That's the first record with such a fault.
  claim if fails Invalid.probability(i) | Invalid.feature_count(i) | Invalid.not_finite(i, _) {
    every record in records[..i] {
      0.0 < probability_of(record) <= 1.0
        and features_of(record).size == features_of(records[0]).size
        and features_of(record).all(value => value.is_finite())
    }
  }

  // A feature is too large just when its magnitudes ÷ probabilities add up to over 1e308.
  claim if succeeds {
    every feature in 0..result.balances.size {
      population.weighted_total(records, probability_of, features_of, feature) <= 1e308
    }
  }

  claim if fails Invalid.too_large(feature) {
    any last in 0..records.size {
      population.weighted_total(records[..=last], probability_of, features_of, feature) > 1e308
    }
  }

  // A bad random number never leads to a sample.
  claim if succeeds { check_number never failed }

  // A refused population uses no random numbers.
  claim if fails Invalid(_) { next_number never called }

  // A sample has only real records, none of them twice, and all of those that are certain.
  claim if succeeds { are_ascending_positions(result.chosen, records.size) }
  claim if succeeds {
    every i, record in records {
      if probability_of(record) == 1.0 { result.chosen.has(i) }
    }
  }

  // At most one record per feature is rounded. Those are real, different and uncertain.
  claim if succeeds { result.rounded.size <= result.balances.size }
  claim if succeeds { are_ascending_positions(result.rounded, records.size) }
  claim if succeeds {
    every i in result.rounded { probability_of(records[i]) < 1.0 }
  }

  draw_from(Population.of(records, probability_of, features_of), uniform)
}

fn draw_from(frame: Population, uniform: fn() -> F64) -> Sample fails BadRandomNumber {
  claim if succeeds {
    result.rounded.size <= result.balances.size == frame.feature_count
  }

  claim if succeeds { are_ascending_positions(result.chosen, frame.size()) }
  claim if succeeds {
    every i in 0..frame.size() {
      if frame.is_certain(i) { result.chosen.has(i) }
    }
  }

  claim if succeeds { are_ascending_positions(result.rounded, frame.size()) }
  claim if succeeds {
    every i in result.rounded { not frame.is_certain(i) }
  }

  claim if succeeds { check_number never failed }

  order = visiting_order(frame, uniform)
  var cube_walk = Walk.fly(frame, order, chance => happens(chance, uniform))
  rounded = cube_walk.undecided().sorted()
  cube_walk.land(chance => happens(chance, uniform))

  chosen = positions_where(frame.size(), record => {
    frame.is_certain(record) or cube_walk.is_chosen[record]
  })

  Sample { chosen, rounded, balances: balance.measure(frame, chosen) }
}

// Draws a sample that's balanced within each group, and over the whole population.
//
// Records form a group if `label_of` gives them equal labels, and it's called once for each record.
// A group's size is fixed without any feature. The other arguments are as for `draw`.
pub fn draw_by_groups<T, Label: Key>(
  records: [T],
  label_of: fn(T) -> Label,
  probability_of: fn(T) -> F64,
  features_of: fn(T) -> List<F64>,
  uniform: fn() -> F64,
) -> GroupedSample<Label> fails Invalid | BadRandomNumber {
  frame = Population.of(records, probability_of, features_of)
  draw_groups_from(frame, Grouping.of(records, label_of), uniform)
}

fn draw_groups_from<Label>(
  frame: Population,
  take grouping: Grouping<Label>,
  uniform: fn() -> F64,
) -> GroupedSample<Label> fails BadRandomNumber {
  order = visiting_order(frame, uniform)
  outcome = strata.decide(frame, grouping.group_of, grouping.groups.size, order, chance => {
    happens(chance, uniform)
  })

  is_chosen = List.filled_by(frame.size(), i => frame.is_certain(i) or outcome.is_chosen[i])
  var groups = List<Group<Label>>()
  for group, (label, members) in take grouping.groups {
    groups.push(report(frame, label, members, is_chosen, outcome.rounded_by_group[group]))
  }

  chosen = positions_where(frame.size(), record => is_chosen[record])
  rounded = positions_where(frame.size(), record => outcome.rounded.has(record))
  GroupedSample { chosen, rounded, balances: balance.measure(frame, chosen), groups }
}

fn report<Label>(
  frame: Population,
  take label: Label,
  members: [Size],
  is_chosen: [Bool],
  rounded: [Size],
) -> Group<Label> {
  group = frame.subset(members)
  Group {
    label,
    record_count: members.size,
    share: math.exact_sum(group.probabilities),
    chosen: members.filter(record => is_chosen[record]),
    rounded: members.filter(record => rounded.has(record)),
    balances: balance.measure(group, positions_where(members.size, i => is_chosen[members[i]])),
  }
}

// Returns the uncertain records in a random order. Any order gives the right probabilities. But in
// a fixed one, some neighbours could never be chosen together.
fn visiting_order(frame: Population, uniform: fn() -> F64) -> List<Size> fails BadRandomNumber {
  var order = positions_where(frame.size(), record => not frame.is_certain(record))
  shuffle(edit order, uniform)
  order
}

spec fn are_ascending_positions(positions: [Size], count: Int) -> Bool {
  every i, position in positions {
    position < count and every j in 0..i { positions[j] < position }
  }
}

fn positions_where(count: Size, matches: fn(Size) -> Bool) -> List<Size> {
  claim are_ascending_positions(result, count)
  claim every position in 0..count { result.has(position) == matches(position) }

  var positions = List<Size>()
  for position in 0..count {
    if matches(position) { positions.push(position) }
  }

  positions
}

fn shuffle(edit order: [Size], uniform: fn() -> F64) fails BadRandomNumber {
  claim is_permutation(order, old order)

  for i in 1..order.size { order.swap(i, scaled_below(i + 1, next_number(uniform))) }
}

// Turns a number that's at least 0 and below 1 into a position below `count`.
fn scaled_below(count: Size, number: F64) -> Size {
  require count > 0

  (number * F64(count)).to_int(0, count - 1) else panic("the product never rounds up to the count")
}

// This tests the top of the range and not the bottom, which includes 0. Otherwise a chance that's
// finer than the random numbers would come up far too often, and bring a huge weight with it.
fn happens(chance: F64, uniform: fn() -> F64) -> Bool fails BadRandomNumber {
  // The numbers that say yes make up a share of the range that's within 1e-15 of the chance.
  claim if succeeds and 0.0 <= chance <= 1.0 {
    last next_number returned number
      and if result { number >= 1.0 - chance - 1e-15 } else { number <= 1.0 - chance + 1e-15 }
  }

  1.0 - next_number(uniform) <= chance
}

// Every call of `uniform` has to go through here, or the claims about random numbers won't see it.
fn next_number(uniform: fn() -> F64) -> F64 fails BadRandomNumber {
  claim if succeeds { 0.0 <= result < 1.0 }

  number = uniform()
  check_number(number)
  number
}

fn check_number(number: F64) fails BadRandomNumber {
  claim succeeds == (0.0 <= number < 1.0)
  claim if fails BadRandomNumber { value } { identical(value, number) }

  if not (0.0 <= number < 1.0) { fail BadRandomNumber { value: number } }
}
