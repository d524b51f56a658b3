import ./fixtures { almost_one, shuffle_numbers }
import /tests/support/rows { positions }

test "the largest random number picks the last position" (count: u32) {
  expect scaled_below(Int(count) + 1, almost_one) == Int(count)
  expect scaled_below(Int(count) + 1, 0.0) == 0
}

fn shuffled_by(numbers: [F64]) -> List<Size> {
  var order = positions(numbers.size + 1), used = 0
  shuffle(edit order, () => {
    used += 1
    numbers[used - 1]
  })

  expect used == numbers.size
  order
}

test "every order comes from an equal share of the random numbers" {
  count = Size(each(1..=6))
  orders = shuffle_numbers(count, 1e-12).map(numbers => shuffled_by(numbers))
  expect Set.of(orders).size == [1, 2, 6, 24, 120, 720][count - 1]
  expect shuffle_numbers(count, 1.0 - 1e-12).map(numbers => shuffled_by(numbers)) == orders
}

test "the last record of a long list can be moved to any position" {
  position = each(0, 1, 499, 998, 999)
  numbers = List.filled(998, almost_one) + [(F64(position) + 0.5) / 1000.0]
  expect shuffled_by(numbers)[position] == 999
}

expect "{BadRandomNumber { value: 1.5 }}"
  == "a random number has to be at least 0 and below 1, but one was 1.5"
