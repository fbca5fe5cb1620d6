import ./charge { sparks_of }
import ./model

test "a gap is filled with whatever the list needs" {
  strip: List<Material?> = [:carpet, none, :carpet]
  expect can_complete(strip, each([3], [2])) and can_complete(strip, [1, 1])
  expect not can_complete(strip, each([1], [4]))
}

test "the order of the sparks matters" {
  strip: List<Material?> = [:carpet, :carpet, none, none]
  expect can_complete(strip, [2, 1]) and not can_complete(strip, [1, 2])
}

test "a list has every spark and no empty one" {
  expect not can_complete([:carpet, :metal, :carpet], [1])
  expect not can_complete([:metal, :carpet], [0, 1])
  expect can_complete([], []) and not can_complete([], [1])
}

test "the search agrees with trying every filling" (strip: model.Strip, other: model.Walk) {
  list = sparks_of(other)
  expect can_complete(strip, list) == model.fillings(strip).any(walk => sparks_of(walk) == list)
}

test "the search keeps to each tile's choices" (strip: model.ChoiceStrip, other: model.Walk) {
  list = sparks_of(other)
  expect has_a_way(strip, list) == model.picks(strip).any(walk => sparks_of(walk) == list)
}
