import ./lobby { lobby }

// The lobby, with these on its unknown tiles.
fn lobby_with(b2: Material?, c2: Material?, b3: Material?) -> Board {
  Board(lobby(), [none, none, none, none, none, b2, c2, none, none, b3])
}

fn standings(board: Board) -> List<Standing> {
  board.puzzle.people().map(person => board.standing(person))
}

test "a route is open, explained or impossible" {
  expect standings(lobby_with(none, none, none)) == [:open, :open, :open]
  expect standings(lobby_with(:carpet, :metal, none)) == [:explained, :open, :open]
  expect standings(lobby_with(:wood, none, none)) == [:impossible, :open, :open]
  expect standings(lobby_with(:carpet, :metal, :metal)) == [:explained, :explained, :impossible]
}

test "only the answer solves the lobby" {
  choices: List<Material?> = [none, :carpet, :wood, :metal]
  (b2, c2, b3) = (choices[each(0..4)], choices[each(0..4)], choices[each(0..4)])
  is_answer = (b2, c2, b3) is (some(:carpet), some(:metal), some(:wood))
  expect lobby_with(b2, c2, b3).is_solved() == is_answer
}

test "a saved floor can't change the given tiles, or the size of the room" {
  board = Board(lobby(), List.filled(40, some(Material.metal)))
  expect board.floor == lobby_with(:metal, :metal, :metal).floor
}

test "someone objects to a change that would break their list, even once it's explained" {
  expect lobby_with(none, none, none).objectors(5, :metal) == [0, 1]
  expect lobby_with(:carpet, :metal, none).objectors(5, :wood) == [0]
  expect lobby_with(:carpet, :metal, none).objectors(5, :carpet) == []
}

test "a list that's broken counts against the tile that broke it, and no other" {
  expect lobby_with(:metal, none, none).objectors(5, :wood) == [0]
  expect lobby_with(:wood, none, none).objectors(6, :carpet) == [2]
}

test "filling several gaps costs a shock for each tile that breaks a list" {
  empty = lobby_with(none, none, none)
  expect empty.shocks_for(empty.floor) == 0
  expect empty.shocks_for(lobby_with(:carpet, :metal, :wood).floor) == 0

  // Metal on B2 breaks two lists, but it's one tile.
  expect empty.shocks_for(lobby_with(:metal, none, none).floor) == 1

  // B2 breaks Mia's list, and C2 Raj's.
  expect empty.shocks_for(lobby_with(:wood, :carpet, none).floor) == 2

  // Wood on B3 breaks Otto's list only because of the wood on B2.
  expect empty.shocks_for(lobby_with(none, none, :wood).floor) == 0
  expect empty.shocks_for(lobby_with(:wood, none, :wood).floor) == 2

  // Mia's list was broken already, and the right tile isn't blamed for that.
  expect lobby_with(:wood, none, none).shocks_for(lobby_with(:wood, :metal, none).floor) == 0
}
