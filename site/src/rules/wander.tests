import ./tracing { expect_traceable }

test "routes go from the corridor back to it, a tile at a time, and never share a stride" (
  seed: u32,
) {
  var rng = random.new(seed)
  room = Grid { columns: 6, rows: 5 }
  routes = draw_routes(edit rng, room, 7, 9)
  expect routes.size == 7
  expect_traceable(room, routes, 9)
}

test "a room that's too small gets the routes that fit" {
  var rng = random.new(1)
  expect routes_that_fit(edit rng, Grid { columns: 1, rows: 1 }, 3, 9).is_empty()
  expect routes_that_fit(edit rng, Grid { columns: 4, rows: 1 }, 3, 9).size == 1
}

test "a room that gets crowded too soon is started over" {
  var rng = random.new(4294901764)
  expect draw_routes(edit rng, Grid { columns: 6, rows: 5 }, 7, 9).size == 7
}
