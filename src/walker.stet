// An undecided record, and the step that moves some of them. Walk and Pool share these, and differ
// in how they find a direction to step in.
import ./population { Population }
import ./weight { Weight, random_move }

// The tag is whatever else a walk needs to know about the record.
pub data Walker<Tag> { record: Size, features: List<F64>, weight: Weight, tag: Tag }

// Measures the record's features in the units that `feature_units` gave.
pub fn Walker.new(
  population: Population,
  units: [F64],
  record: Size,
  weight: Weight,
  take tag: Tag,
) -> Walker<Tag> {
  var features = copy population.features(record)
  for i, unit in units { features[i] /= unit }
  Walker { record, features, weight, tag }
}

// Returns each feature's total magnitude. In these units, a feature that's measured in billions
// can't drown one that's measured in millionths. Records that are certain take no part in the walk,
// so they don't count, and they're often the largest.
pub fn feature_units(population: Population) -> List<F64> {
  var totals = List.filled(population.feature_count, 0.0)
  for record in 0..population.size() {
    if population.is_certain(record) { continue }
    for i, value in population.features(record) { totals[i] += value.abs() }
  }

  totals.map(total => if total == 0.0 { 1.0 } else { total })
}

// Moves forward or backward along a direction, which has a rate for each of the first few walkers.
// It decides the walker that stopped the move, along with any that tied, and returns the positions
// that they were removed from, in turn.
pub fn take_step<Tag, E>(
  edit walkers: List<Walker<Tag>>,
  edit is_chosen: [Bool],
  direction: [F64],
  happens: fn(F64) -> Bool fails E,
) -> List<Size> fails E {
  require 1 <= direction.size <= walkers.size

  claim if succeeds {
    result.size >= 1 and walkers.size == (old walkers).size - result.size
  }

  claim if succeeds {
    every earlier, position in result { position < (old walkers).size - earlier }
  }

  move = random_move(walkers, walker => walker.weight, direction, happens)
  var decided = List<Size>()
  for i, rate in reverse direction {
    invariant walkers.size == (old walkers).size - decided.size and i <= walkers.size
    invariant i > move.stopper or decided.size >= 1

    is_at_limit = walkers[i].weight.shift(move.distance * rate)
    if i == move.stopper or is_at_limit {
      walker = walkers.remove(i)
      is_chosen[walker.record] = walker.weight.is_full()
      decided.push(i)
    }
  }

  decided
}
