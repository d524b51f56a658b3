test "a dependency that needs a member isn't a move, until a feature is given up" {
  // The first link's effect is the first member's features minus the second's.
  var kept = KeptFeatures.new([[0.0, 0.5]], [[0.5, 0.5], [0.5, 0.0]], 2)
  expect kept.find_move() is none
  kept.give_up_last()
  expect kept.count() == 1 and kept.find_move() == [-1.0]
}

test "a new link is made from the members that remain, and goes after the links that remain" {
  var kept = KeptFeatures.new([[1.0], [0.5]], [[1.0], [0.5], [0.25]], 1)
  kept.remove_member(0)
  kept.remove_link(0)
  expect kept.link_count == 1 and kept.member_count() == 2 and kept.find_move() is none

  kept.push_link([0.0, 1.0])
  expect kept.find_move() == [0.5, -1.0]
}
