import ./grid { Grid, Spot }
import ./lobby { lobby }
import ./puzzle { Route, gaps }

// Two routes that cross in the middle of a room, which is the only unknown tile.
fn crossroads(
  west: Material,
  north: Material,
  middle: Material,
  east: Material,
  south: Material,
) -> Puzzle {
  routes = [
    Route {
      start: Spot { column: -1, row: 1 },
      tiles: [3, 4, 5],
      door: Spot { column: 3, row: 1 },
    },
    Route {
      start: Spot { column: 1, row: -1 },
      tiles: [1, 4, 7],
      door: Spot { column: 1, row: 3 },
    },
  ]
  answer: List<Material> = [:wood, north, :wood, west, middle, east, :wood, south, :wood]
  Puzzle(Grid { columns: 3, rows: 3 }, routes, answer, [4])
}

fn ruled_out(puzzle: Puzzle, floor: [Material?], person: Int, tile: Int) -> List<Material> {
  Material.all.filter(material => rules_out(puzzle, floor, person, tile, material))
}

test "a list rules out only what it can't be completed with" {
  room = lobby()

  // The second route is wood, carpet and two gaps, and its list is one spark of 2.
  expect ruled_out(room, room.given, 1, 5) == [:metal]
  expect ruled_out(room, room.given, 1, 9) == []
  expect ruled_out(room, with_tile(room.given, 5, :carpet), 1, 9) == [:carpet]
}

test "what's on a tile now doesn't count against the other materials" {
  room = lobby()
  expect candidates(room, with_tile(room.given, 5, :metal), 5) == [:carpet]
}

test "the lobby can be solved by deduction" {
  expect solve(lobby()).floor == lobby().answer.map(material => some(material))
}

test "wood can't be told from metal unless someone reaches it with a charge" {
  unclear = crossroads(:wood, :wood, :metal, :carpet, :carpet)
  expect candidates(unclear, unclear.given, 4) == [:wood, :metal]
  expect gaps(solve(unclear).floor) == [4]
  expect solve(crossroads(:wood, :carpet, :metal, :carpet, :carpet)).floor[4]
    == some(Material.metal)
}
