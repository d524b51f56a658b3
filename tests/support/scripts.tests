test "a check that doesn't hold fails with its complaint" {
  expect check(true, "too slow") succeeds
  expect check(false, "too slow") fails Disappointment(failure) and "{failure}" == "too slow"
}

test "the best timing is the lowest so far, once it's good enough or the tries run out" {
  (tries, good_enough, best, used) = each((2, 0.0, 5.0, 2), (4, 0.0, 1.0, 4), (4, 5.0, 3.0, 3))
  var taken = 0
  timing = best_of(tries, good_enough: good_enough, measure: () => {
    taken += 1
    [5.0, 7.0, 3.0, 1.0][taken - 1]
  })

  expect timing == best and taken == used
}
