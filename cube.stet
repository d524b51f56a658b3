// Balanced sampling by the cube method: draws a random sample that honours each record's inclusion
// probability, while keeping estimated totals close to the population's on chosen features.

pub module

import ./src/balance
import ./src/population { Population }
import ./src/walk { Walk }

pub type Balance = balance.Balance
pub type Invalid = population.Invalid

// Records are named by their positions in the population, in ascending order.
pub data Sample {
  chosen: List<Size>,

  // The records that were decided by relaxing features, whether or not they were chosen. There's
  // at most one per feature, and they account for all of the imbalance.
  rounded: List<Size>,

  // One for each feature, in order. It's empty if there were no records to take features from.
  balances: List<Balance>,
}

pub data BadRandomNumber { value: F64 }

BadRandomNumber is Shown {
  fn text(self) -> Text {
    "a random number has to be at least 0 and below 1, but one was {@value}"
  }
}

// Draws a balanced sample.
//
// `probability_of` gives the chance that a record is chosen, which is above 0 and at most 1.
// `features_of` gives the numbers whose totals should be reproduced, most important first. To fix
// the sample's size, make the probability the first of them. Each is called once for each record.
//
// `uniform` gives independent random numbers that are at least 0 and below 1. It's called at most
// twice for each record, and not until every record has been accepted.
pub fn draw<T>(
  records: [T],
  probability_of: fn(T) -> F64,
  features_of: fn(T) -> List<F64>,
  uniform: fn() -> F64,
) -> Sample fails Invalid | BadRandomNumber {
  claim terminates

  draw_from(Population.of(records, probability_of, features_of), uniform)
}

fn draw_from(frame: Population, uniform: fn() -> F64) -> Sample fails BadRandomNumber {
  claim if succeeds { result.rounded.size <= frame.feature_count }

  // Any order gives the right probabilities. But in a fixed one, some neighbours could never be
  // chosen together.
  var order = positions_where(frame.size(), record => not frame.is_certain(record))
  shuffle(edit order, uniform)

  var cube_walk = Walk.fly(frame, order, chance => happens(chance, uniform))
  rounded = cube_walk.undecided().sorted()
  cube_walk.land(chance => happens(chance, uniform))

  chosen = positions_where(frame.size(), record => {
    frame.is_certain(record) or cube_walk.is_chosen[record]
  })

  Sample { chosen, rounded, balances: balance.measure(frame, chosen) }
}

fn positions_where(count: Size, matches: fn(Size) -> Bool) -> List<Size> {
  claim every position in result { position < count }

  var positions = List<Size>()
  for position in 0..count {
    if matches(position) { positions.push(position) }
  }

  positions
}

fn shuffle(edit order: [Size], uniform: fn() -> F64) fails BadRandomNumber {
  claim is_permutation(order, old order)

  for i in 1..order.size {
    other = (checked(uniform()) * F64(i + 1)).to_int(0, i) else panic("the number is below 1")
    order.swap(i, other)
  }
}

// This tests the top of the range and not the bottom, which includes 0. Otherwise a chance that's
// finer than the random numbers would come up far too often, and bring a huge weight with it.
fn happens(chance: F64, uniform: fn() -> F64) -> Bool fails BadRandomNumber {
  1.0 - checked(uniform()) <= chance
}

fn checked(value: F64) -> F64 fails BadRandomNumber {
  if not (0.0 <= value < 1.0) { fail BadRandomNumber { value } }
  value
}
