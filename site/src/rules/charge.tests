test "carpet builds a charge, which wood keeps and the doorknob releases" {
  expect sparks_of([:carpet, :wood, :carpet, :wood]) == [2]
}

test "sparks are listed in the order that they were felt" {
  expect sparks_of([:carpet, :carpet, :metal, :wood, :carpet]) == [2, 1]
}

test "metal and the doorknob make no spark when there's no charge" {
  expect sparks_of([:metal, :carpet, :metal, :metal, :wood]) == [1]
  expect sparks_of([:wood]).is_empty()
  expect sparks_of([]).is_empty()
}
