// The shape of a room. Its tiles are numbered in reading order.

// A place in the room, or in the corridor that runs round it.
pub data Spot { column: Int, row: Int }

pub table Heading | across: Int | down: Int {
  north           | 0           | -1
  east            | 1           | 0
  south           | 0           | 1
  west            | -1          | 0
}

pub fn Spot.toward(self, heading: Heading) -> Spot {
  Spot { column: @column + heading.across, row: @row + heading.down }
}

// Each column is named by one letter.
pub data Grid { columns: Int, rows: Int } where 1 <= columns <= 26 and rows >= 1

pub fn Grid.tile_count(self) -> Int { @columns * @rows }

pub fn Grid.spot_of(self, tile: Int) -> Spot {
  Spot { column: tile % @columns, row: tile / @columns }
}

// Returns none for a spot that's outside the room.
pub fn Grid.tile_at(self, spot: Spot) -> Int? {
  if 0 <= spot.column < @columns and 0 <= spot.row < @rows {
    spot.row * @columns + spot.column
  } else {
    none
  }
}

// A tile's name, such as "B3".
pub fn Grid.name_of(self, tile: Int) -> Text {
  spot = @spot_of(tile)
  "{Char('A' + u8(spot.column))}{spot.row + 1}"
}

test "tiles are numbered in reading order, and the corridor has none" {
  grid = Grid { columns: 4, rows: 3 }
  expect grid.name_of(0) == "A1" and grid.name_of(9) == "B3"
  expect grid.tile_at(grid.spot_of(5).toward(:north)) == 1
  expect grid.tile_at(grid.spot_of(3).toward(:east)) is none
  expect grid.tile_at(grid.spot_of(4).toward(:west)) is none
}
