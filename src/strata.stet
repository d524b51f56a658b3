// Decides a population by groups. Each group first takes a walk of its own, which keeps its size
// and its totals. The records that those walks leave undecided are then pooled.
import ./pool { Pool }
import ./population { Population }
import ./walk { Leftover, Walk }

pub data Outcome {
  is_chosen: List<Bool>,
  rounded: List<Size>,  // In no particular order, as are each group's.
  rounded_by_group: List<List<Size>>,
}

// Whether it covers this population and its groups, and rounds no more records than it may.
pub spec fn Outcome.fits(self, population: Population, group_count: Int) -> Bool {
  @is_chosen.size == population.size()
    and @rounded_by_group.size == group_count
    and @rounded.size <= 2 * population.feature_count
    and are_uncertain(@rounded, population)
    and every rounded in @rounded_by_group {
      rounded.size <= population.feature_count + 1 and are_uncertain(rounded, population)
    }
}

spec fn are_uncertain(records: [Size], population: Population) -> Bool {
  every record in records {
    record < population.size() and population.probabilities[record] != 1.0
  }
}

// Decides the records that `order` lists, and leaves the others unchosen. Each group is visited
// when its first record comes up. `happens(chance)` has to return true with that chance.
pub fn decide<E>(
  population: Population,
  group_of: [Size],
  group_count: Size,
  order: [Size],
  happens: fn(F64) -> Bool fails E,
) -> Outcome fails E {
  proved require group_of.size == population.size() and group_of.all(group => group < group_count)
  proved require are_uncertain(order, population)

  claim terminates
  claim if succeeds { result.fits(population, group_count) }

  var is_chosen = List.filled(population.size(), false)
  var rounded_by_group = List.filled(group_count, List<Size>()), pooled = List<List<Leftover>>()
  for group, records in order.group_by(record => group_of[record]) {
    leftovers = fly_group(population, records, edit is_chosen, happens)
    rounded_by_group[group] = leftovers.map(leftover => leftover.record)
    pooled.push(leftovers)
  }

  var pool = Pool.fly(population, pooled, happens)
  rounded = pool.undecided()
  pool.land(happens)
  for record, is_chosen_in_pool in pool.is_chosen {
    if is_chosen_in_pool { is_chosen[record] = true }
  }

  Outcome { is_chosen, rounded, rounded_by_group }
}

// Walks a group as a population of its own, so that its features are measured in its own units.
// Returns the records that are left undecided, which are at most one per feature, plus one.
fn fly_group<E>(
  population: Population,
  records: [Size],
  edit is_chosen: [Bool],
  happens: fn(F64) -> Bool fails E,
) -> List<Leftover> fails E {
  proved require is_chosen.size == population.size()
  proved require every record in records { record < population.size() }

  claim if succeeds {
    result.size <= population.feature_count + 1
      and every leftover in result { records.has(leftover.record) }
  }

  group = population.subset(records).with_size_feature()
  group_walk = Walk.fly(group, List.filled_by(records.size, i => Size(i)), happens)
  for i, record in records { is_chosen[record] = group_walk.is_chosen[i] }
  group_walk.leftovers().map(leftover => Leftover { ..leftover, record: records[leftover.record] })
}
