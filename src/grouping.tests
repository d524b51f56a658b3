test "equal labels form a group wherever they stand, in order of first appearance" {
  grouping = Grouping.of([7, 2, 17, 5, 12, 27], number => number % 10)
  expect grouping.groups == [(7, [0, 2, 5]), (2, [1, 4]), (5, [3])]
  expect grouping.group_of == [0, 1, 0, 2, 1, 0]
}
