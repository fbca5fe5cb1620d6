test "routes go from the corridor back to it, a tile at a time, and never share a stride" (
  seed: u32,
) {
  var rng = random.new(seed)
  room = Grid { columns: 6, rows: 5 }
  routes = draw_routes(edit rng, room, 7, 9)
  expect routes.size == 7

  var strides = List<(Spot, Spot)>()
  for route in routes {
    expect room.tile_at(route.start) is none and room.tile_at(route.door) is none
    expect 4 <= route.tiles.size <= 9 and Set.of(route.tiles).size == route.tiles.size
    spots = route.spots(room)
    for at in 1..spots.size {
      (from, to) = (spots[at - 1], spots[at])
      expect (from.column - to.column).abs() + (from.row - to.row).abs() == 1
      expect not strides.has((from, to)) and not strides.has((to, from))
      strides.push((from, to))
    }
  }
}

test "a room that's too small gets the routes that fit" {
  var rng = random.new(1)
  expect routes_that_fit(edit rng, Grid { columns: 1, rows: 1 }, 3, 9).is_empty()
  expect routes_that_fit(edit rng, Grid { columns: 4, rows: 1 }, 3, 9).size == 1
}

test "a room that gets crowded too soon is started over" {
  var rng = random.new(4294901764)
  expect draw_routes(edit rng, Grid { columns: 6, rows: 5 }, 7, 9).size == 7
}
