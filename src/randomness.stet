// Checks the caller's random numbers, and turns them into an order and into choices.
import ./population { Population }
import ./positions { positions_where }

// A good random number is never blamed.
pub data BadRandomNumber { value: F64 } where not (0.0 <= value < 1.0)

BadRandomNumber is Shown {
  fn text(self) -> Text {
    "a random number has to be at least 0 and below 1, but one was {@value}"
  }
}

// Returns the uncertain records in a random order. Any order gives the right probabilities. But in
// a fixed one, some neighbours could never be chosen together.
pub fn visiting_order(population: Population, uniform: fn() -> F64) -> List<Size>
    fails BadRandomNumber {
  claim if succeeds { result.all_distinct(record => record) }
  claim if succeeds {
    every record in result {
      record < population.size() and not population.is_certain(record)
    }
  }

  claim if succeeds { check_number never failed }

  var order = positions_where(population.size(), record => not population.is_certain(record))
  shuffle(edit order, uniform)
  order
}

fn shuffle(edit order: [Size], uniform: fn() -> F64) fails BadRandomNumber {
  claim is_permutation(order, old order)

  for i in 1..order.size { order.swap(i, scaled_below(i + 1, next_number(uniform))) }
}

// Turns a number that's at least 0 and below 1 into a position below `count`.
pub fn scaled_below(count: Size, number: F64) -> Size {
  require count > 0

  (number * F64(count)).to_int(0, count - 1) else panic("the product never rounds up to the count")
}

// This tests the top of the range and not the bottom, which includes 0. Otherwise a chance that's
// finer than the random numbers would come up far too often, and bring a huge weight with it.
pub fn happens(chance: F64, uniform: fn() -> F64) -> Bool fails BadRandomNumber {
  // The numbers that say yes make up a share of the range that's within 1e-15 of the chance.
  claim if succeeds and 0.0 <= chance <= 1.0 {
    last next_number returned number
      and if result { number >= 1.0 - chance - 1e-15 } else { number <= 1.0 - chance + 1e-15 }
  }

  drawn = next_number(uniform)

  // Without this lemma, the prover only finds the proof in some of the programs that call a draw.
  proof subtraction_is_close(drawn, chance)
  1.0 - drawn <= chance
}

proof fn subtraction_is_close(number: F64, chance: F64) {
  spec are_in_range = 0.0 <= number < 1.0 and 0.0 <= chance <= 1.0

  claim if are_in_range and 1.0 - number <= chance { number >= 1.0 - chance - 1e-15 }
  claim if are_in_range and not (1.0 - number <= chance) { number <= 1.0 - chance + 1e-15 }
}

// Every call of `uniform` has to go through here, or the claims about random numbers won't see it.
pub fn next_number(uniform: fn() -> F64) -> F64 fails BadRandomNumber {
  claim if succeeds { 0.0 <= result < 1.0 }

  number = uniform()
  check_number(number)
  number
}

pub fn check_number(number: F64) fails BadRandomNumber {
  claim succeeds == (0.0 <= number < 1.0)
  claim if fails BadRandomNumber { value } { identical(value, number) }

  if not (0.0 <= number < 1.0) { fail BadRandomNumber { value: number } }
}
