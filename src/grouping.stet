// Sorts records into groups by their labels, which are read once.
import ./positions { are_ascending_positions }

// Groups are numbered from 0, in order of first appearance.
pub data Grouping<Label> {
  groups: List<(Label, List<Size>)>,  // Each group's label, and the positions of its records.
  group_of: List<Size>,               // The number of each record's group.
}

// Whether it's a grouping of this many records, with each group's positions in ascending order.
pub spec fn Grouping.is_of_size(self, count: Int) -> Bool {
  @group_of.size == count
    and @group_of.all(group => group < @groups.size)
    and every (_, members) in @groups { are_ascending_positions(members, count) }
}

// Calls the function once for each record, in order.
pub fn Grouping.of<Label: Key, T>(records: [T], label_of: fn(T) -> Label) -> Grouping<Label> {
  claim result.is_of_size(records.size)
  claim result.groups.all_distinct(((label, _)) => label)
  claim every i, record in records { result.groups[result.group_of[i]].0 == label_of(record) }
  claim every (label, members) in result.groups {
    0 < members.size == records.count(record => label_of(record) == label)
      and every i, record in records { members.has(i) == (label_of(record) == label) }
  }

  var groups = Map<Label, List<Size>>(), group_of = List<Size>()
  for position, record in records {
    invariant group_of.size == position and every i in 0..position {
      group_of[i] < groups.size and groups.key_at(group_of[i]) == label_of(records[i])
    }

    invariant every _, members in groups { are_ascending_positions(members, position) }
    invariant every label, members in groups {
      0 < members.size == records[..position].count(other => label_of(other) == label)
    }

    invariant every label, members in groups {
      every i in 0..position { members.has(i) == (label_of(records[i]) == label) }
    }

    label = label_of(record)
    if groups.position(label) is some(group) {
      group_of.push(group)
      groups.value_at(group).push(position)
    } else {
      group_of.push(groups.size)
      groups.put(label, [position])
    }
  }

  Grouping { groups: groups.into_list(), group_of }
}
