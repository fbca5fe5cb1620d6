// Makes up routes across a room. No two share a gap between tiles, or a place in the corridor, so
// they meet only by crossing and each can be followed by eye.
import random { Rng }
import ./grid { Grid, Heading, Spot }
import ./puzzle { Route }

const fewest_steps = 4

const tries_per_route = 24
const straight_ahead_weight = 2.5

// Starts over until `count` routes fit, so the room has to be large enough for them.
pub fn draw_routes(edit rng: Rng, grid: Grid, count: Int, most_steps: Int) -> List<Route> {
  loop {
    routes = routes_that_fit(edit rng, grid, count, most_steps)
    if routes.size == count { return routes }
  }
}

// Returns up to `count` routes, and fewer only if the room gets too crowded.
fn routes_that_fit(edit rng: Rng, grid: Grid, count: Int, most_steps: Int) -> List<Route> {
  var routes = List<Route>()
  var traffic = Traffic { grid }
  for _ in 0..count * 4 {
    if routes.size == count { break }
    route = traffic.busiest_route(edit rng, most_steps) else continue
    traffic.add(route)
    routes.push(route)
  }

  routes
}

// Where the routes so far have been. Each stride is kept in both directions.
type Traffic { grid: Grid, strides: Set<(Spot, Spot)> = Set(), trodden: Set<Int> = Set() }

fn Traffic.add(edit self, route: Route) {
  spots = route.spots(@grid)
  for at in 1..spots.size {
    @strides.add((spots[at - 1], spots[at]))
    @strides.add((spots[at], spots[at - 1]))
  }

  for tile in route.tiles { @trodden.add(tile) }
}

// Tries several routes, and picks the one that crosses the others most.
fn Traffic.busiest_route(self, edit rng: Rng, most_steps: Int) -> Route? {
  entrances = @free_entrances()
  var tried = List<Route>()
  for _ in 0..tries_per_route {
    (start, heading) = try rng.choice(entrances)
    if @wander(edit rng, start, heading, most_steps) is some(route) { tried.push(route) }
  }

  tried.max_by(route => route.tiles.count(tile => @trodden.has(tile)))
}

// Each unused place in the corridor, with the heading that leads into the room.
fn Traffic.free_entrances(self) -> List<(Spot, Heading)> {
  var entrances = List<(Spot, Heading)>()
  for column in 0..@grid.columns {
    entrances.push((Spot { column, row: -1 }, :south))
    entrances.push((Spot { column, row: @grid.rows }, :north))
  }

  for row in 0..@grid.rows {
    entrances.push((Spot { column: -1, row }, :east))
    entrances.push((Spot { column: @grid.columns, row }, :west))
  }

  entrances.filter(((spot, heading)) => @is_free(spot, heading))
}

fn Traffic.is_free(self, spot: Spot, heading: Heading) -> Bool {
  not @strides.has((spot, spot.toward(heading)))
}

// Walks at random until it leaves the room. Returns none if it's trapped, or goes on too long.
fn Traffic.wander(self, edit rng: Rng, start: Spot, first: Heading, most_steps: Int) -> Route? {
  var tiles = List<Int>(), heading = first, spot = start.toward(first)
  while @grid.tile_at(spot) is some(tile) {
    if tiles.size == most_steps { return none }
    tiles.push(tile)
    ways = Heading.all.filter(way => @can_go(spot, way, tiles))
    weights = ways.map(way => if way == heading { straight_ahead_weight } else { 1.0 })
    heading = ways[try rng.weighted(weights)]
    spot = spot.toward(heading)
  }

  Route { start, tiles, door: spot }
}

fn Traffic.can_go(self, spot: Spot, heading: Heading, so_far: [Int]) -> Bool {
  if not @is_free(spot, heading) { return false }
  tile = @grid.tile_at(spot.toward(heading)) else return so_far.size >= fewest_steps
  not so_far.has(tile)
}
