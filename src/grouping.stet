// Sorts records into groups by their labels, which are read once.

// Groups are numbered from 0, in order of first appearance.
pub data Grouping<Label> {
  groups: List<(Label, List<Size>)>,  // Each group's label, and the positions of its records.
  group_of: List<Size>,               // The number of each record's group.
}

// Calls the function once for each record, in order.
pub fn Grouping.of<Label: Key, T>(records: [T], label_of: fn(T) -> Label) -> Grouping<Label> {
  var groups = Map<Label, List<Size>>(), group_of = List<Size>()
  for position, record in records {
    label = label_of(record)
    if groups.position(label) is some(group) {
      group_of.push(group)
      groups.value_at(group).push(position)
    } else {
      group_of.push(groups.size)
      groups.put(label, [position])
    }
  }

  Grouping { groups: groups.into_list(), group_of }
}
