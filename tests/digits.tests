// Draws with numbers from a printed table of random digits, joined as README.md shows.
import cube
import random

fn join_digits(groups: [Int; 5]) -> F64 {
  var digits = 0
  for group in groups { digits = 1000 * digits + group }
  F64(digits) / 1e15
}

expect join_digits([123, 456, 789, 12, 345]) == 0.123456789012345
expect join_digits([0; 5]) == 0.0 and join_digits([999; 5]) == 0.999999999999999

test "numbers of 15 digits give a sample its full size, and its share of small invoices" {
  set_time_limit(120s)
  values = List.filled_by(5000, i => F64(100 + i % 400))
  var rng = random.new(2027), chosen = 0, small = 0
  for _ in 0..2000 {
    sample = cube.draw(
      values,
      _ => 0.005,
      value => [value],
      () => {
        var groups = [0; 5]
        for edit group in groups { group = rng.below(1000) }
        join_digits(groups)
      },
    )

    chosen += sample.chosen.size
    small += sample.chosen.count(record => values[record] < 200.0)
  }

  expect (F64(chosen) / 2000.0).is_near(25.0, 0.25) and (F64(small) / 2000.0).is_near(6.5, 0.25)
}
