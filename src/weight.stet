// A record's weight is its current probability divided by its stated one. A weight starts at 1, and
// ends at 0 or at the inverse of the stated probability. In those terms a total is the sum of
// weight × feature, so a tiny probability never enters the algebra.

// A weight that's within this share of a limit has reached it, and differs only by rounding.
const limit_tolerance = 1e-12

// The full weight is infinite if the probability is too small to invert.
pub type Weight { pub readonly value: F64, full: F64 }

pub fn Weight.new(probability: F64) -> Weight { Weight { value: 1.0, full: 1.0 / probability } }

// Returns whether the weight has reached a limit.
pub fn Weight.shift(edit self, change: F64) -> Bool {
  near_zero = limit_tolerance * max(@value, 1.0)
  @value += change
  @is_full() or @value <= near_zero
}

pub fn Weight.is_full(self) -> Bool { @value >= (1.0 - limit_tolerance) * @full }

// A signed distance along a direction, and the position of the weight that it brings to a limit.
pub data Move { distance: F64, stopper: Size }

// Picks a move forward or backward along a direction, which has a rate for each of the first few
// items. `happens(chance)` has to return true with that chance.
pub fn random_move<T, E>(
  items: [T],
  weight_of: fn(T) -> Weight,
  direction: [F64],
  happens: fn(F64) -> Bool fails E,
) -> Move fails E {
  require 1 <= direction.size <= items.size

  claim if succeeds { result.stopper < direction.size }

  forward = longest_move(items, weight_of, direction, 1.0)
  backward = longest_move(items, weight_of, direction, -1.0)
  fair_choice(forward, backward, happens)
}

// Returns the longest move with this sign that keeps every weight within its limits.
fn longest_move<T>(items: [T], weight_of: fn(T) -> Weight, direction: [F64], sign: F64) -> Move {
  require 1 <= direction.size <= items.size

  claim result.stopper < direction.size

  var shortest = F64.infinity(), stopper = 0
  for i, rate in direction {
    if rate == 0.0 { continue }

    weight = weight_of(items[i])
    room = if sign * rate > 0.0 { weight.full - weight.value } else { weight.value }
    distance = room / rate.abs()
    if distance < shortest { (shortest, stopper) = (distance, i) }
  }

  Move { distance: sign * shortest, stopper }
}

// Picks one of two opposite moves so that the expected distance is zero, which is what preserves
// each record's probability. It asks about the less likely one, because a chance near 0 keeps its
// precision and a chance near 1 doesn't. That chance is 0 if the move is infinitely long.
fn fair_choice<E>(a: Move, b: Move, happens: fn(F64) -> Bool fails E) -> Move fails E {
  claim if succeeds { identical(result, a) or identical(result, b) }

  (short, long) = if a.distance.abs() <= b.distance.abs() { (a, b) } else { (b, a) }
  ratio = (short.distance / long.distance).abs()
  if happens(ratio / (1.0 + ratio)) { long } else { short }
}
