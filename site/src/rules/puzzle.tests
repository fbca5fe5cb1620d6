import ./lobby { lobby }

test "each list is what its route gives on the answer" {
  expect lobby().lists == [[2, 1], [2], [1, 2]]
}

test "only a tile where routes cross can be hidden" {
  whole = lobby()

  // Nobody steps on tile 11, and only one person on tile 4.
  partial = Puzzle(whole.grid, whole.routes, whole.answer, [4, 6, 11])
  expect gaps(partial.given) == [6]
  expect partial.people_on(6) == [0, 2]
  expect not partial.is_unknown(each(-1, 4, 12))
}

test "a route can't cross a tile twice" {
  expect DistinctTiles.of([0, 1, 2]) is not none and DistinctTiles.of([0, 1, 0]) is none
}
