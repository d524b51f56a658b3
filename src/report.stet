// What a draw tells its caller.
import math
import ./balance { Balance }
import ./population { Population }
import ./positions { are_ascending_positions, positions_where }
import ./strata { Outcome }

// Records are named by their positions in the population, in ascending order.
pub data Sample {
  chosen: List<Size>,

  // The records that were decided by relaxing features, whether or not they were chosen. There's
  // at most one per feature, and they account for all of the imbalance.
  rounded: List<Size>,

  // One for each feature, in order. It's empty if there were no records to take features from.
  balances: List<Balance>,
}

// Records are named by their positions in the whole population, in ascending order.
pub data GroupedSample<Label> {
  chosen: List<Size>,

  // The records that account for all of the population's imbalance, whether or not they were
  // chosen. There are at most two per feature, however many groups there are.
  rounded: List<Size>,

  // The whole population's.
  balances: List<Balance>,

  // Every group, even one with nothing chosen, in order of first appearance.
  groups: List<Group<Label>>,
}

// How one group came out.
pub data Group<Label> {
  label: Label,
  record_count: Size,

  // The sum of its probabilities. That many of its records are chosen, rounded down or up.
  share: F64,
  chosen: List<Size>,

  // The records that account for all of the group's own imbalance, whether or not they were chosen.
  // There's at most one per feature, plus one.
  rounded: List<Size>,
  balances: List<Balance>,
}

// Takes the walk's verdict on the uncertain records, and those that it rounded, in any order.
pub fn describe_sample(population: Population, is_chosen: [Bool], rounded: [Size]) -> Sample {
  proved require is_chosen.size == population.size()
  proved require rounded.all_distinct(i => i) and every i in rounded { i < population.size() }

  claim result.balances.size == population.feature_count
  claim are_ascending_positions(result.chosen, population.size())
  claim every i in 0..population.size() {
    if population.is_certain(i) { result.chosen.has(i) }
  }

  claim are_ascending_positions(result.rounded, population.size())
  claim result.rounded.size == rounded.size and every i in result.rounded { rounded.has(i) }

  chosen = positions_where(population.size(), record => {
    population.is_certain(record) or is_chosen[record]
  })

  Sample { chosen, rounded: rounded.sorted(), balances: balance.measure(population, chosen) }
}

// Takes each group's label and the positions of its records.
pub fn describe_grouped_sample<Label>(
  population: Population,
  take labelled: List<(Label, List<Size>)>,
  outcome: Outcome,
) -> GroupedSample<Label> {
  proved require outcome.fits(population, labelled.size)
  proved require every (_, members) in labelled {
    are_ascending_positions(members, population.size())
  }

  claim result.balances.size == population.feature_count
  claim are_ascending_positions(result.chosen, population.size())
  claim every i in 0..population.size() {
    if population.is_certain(i) { result.chosen.has(i) }
  }

  claim are_ascending_positions(result.rounded, population.size())
  claim result.rounded.size <= 2 * population.feature_count
  claim every i in result.rounded { not population.is_certain(i) }
  claim result.groups.size == (old labelled).size and every i, (label, members) in old labelled {
    identical(result.groups[i].label, label)
      and describes(result.groups[i], population, members, result.chosen)
  }

  is_chosen =
    List.filled_by(population.size(), i => population.is_certain(i) or outcome.is_chosen[i])
  chosen = positions_where(population.size(), record => is_chosen[record])
  rounded = positions_where(population.size(), record => outcome.rounded.has(record))
  proof pigeonhole(rounded, record => record, outcome.rounded)

  var groups = List<Group<Label>>()
  for group, (label, members) in take labelled {
    invariant groups.size == group and every i, done in groups {
      identical(done.label, (old labelled)[i].0)
        and describes(done, population, (old labelled)[i].1, chosen)
    }

    groups.push(
      describe_group(population, label, members, is_chosen, outcome.rounded_by_group[group])
    )
  }

  GroupedSample { chosen, rounded, balances: balance.measure(population, chosen), groups }
}

// Whether a group's count and positions are true of these members and of the chosen records.
spec fn describes<Label>(
  group: Group<Label>,
  population: Population,
  members: [Size],
  chosen: [Size],
) -> Bool {
  group.record_count == members.size
    and are_ascending_positions(group.chosen, population.size())
    and are_ascending_positions(group.rounded, population.size())
    and group.rounded.size <= population.feature_count + 1
    and group.rounded.all(i => members.has(i) and population.probabilities[i] != 1.0)
    and every i in 0..population.size() {
      group.chosen.has(i) == (members.has(i) and chosen.has(i))
    }
}

fn describe_group<Label>(
  population: Population,
  take label: Label,
  members: [Size],
  is_chosen: [Bool],
  rounded: [Size],
) -> Group<Label> {
  proved require is_chosen.size == population.size()
    and are_ascending_positions(members, population.size())

  claim identical(result.label, old label) and result.record_count == members.size
  claim are_ascending_positions(result.chosen, population.size())
  claim every i in 0..population.size() {
    result.chosen.has(i) == (members.has(i) and is_chosen[i])
  }

  claim are_ascending_positions(result.rounded, population.size())
    and result.rounded.size <= rounded.size
  claim every i in result.rounded { members.has(i) and rounded.has(i) }

  own_rounded = members.filter(record => rounded.has(record))
  proof pigeonhole(own_rounded, record => record, rounded)

  group = population.subset(members)
  Group {
    label,
    record_count: members.size,
    share: math.exact_sum(group.probabilities),
    chosen: members.filter(record => is_chosen[record]),
    rounded: own_rounded,
    balances: balance.measure(group, positions_where(members.size, i => is_chosen[members[i]])),
  }
}
