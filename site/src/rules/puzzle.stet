// A puzzle: a floor with some tiles unknown, and the routes that people took across it.
import ./charge { Material, fills, sparks_from, sparks_of }
import ./grid { Grid, Spot }

// Someone comes in from `start`, crosses `tiles` and leaves by `door`. Both ends are in the
// corridor. No tile may come twice, since the search fills each step's gap by itself.
pub data Route { start: Spot, tiles: DistinctTiles, door: Spot }

pub type DistinctTiles = List<Int> where Set.of(it).size == it.size

// Every place on the route, including both ends.
pub fn Route.spots(self, grid: Grid) -> List<Spot> {
  [@start] + @tiles.map(tile => grid.spot_of(tile)) + [@door]
}

// What a floor has on each tile of the route, in the order that they're crossed.
pub fn Route.across<T: Copy>(self, floor: [T]) -> List<T> {
  require @tiles.all(tile => 0 <= tile < floor.size)
  claim result.size == @tiles.size
  claim every step in 0..@tiles.size { identical(result[step], floor[@tiles[step]]) }

  @tiles.map(tile => floor[tile])
}

// A person is known by their position in `routes`, and `lists` has their sparks at the same one.
pub type Puzzle {
  pub readonly grid: Grid,
  pub readonly routes: List<Route>,
  pub readonly lists: List<List<Int>>,
  pub readonly given: List<Material?>,
  pub readonly answer: List<Material>,
}
  claim @lists.size == @routes.size
  claim every route in @routes {
    every tile in route.tiles { 0 <= tile < @given.size }
  }
  // The answer keeps the given tiles, and gives each route exactly its list.
  claim fills(@answer, @given)
  claim every person in 0..@routes.size {
    sparks_from(0, @routes[person].across(@answer)) == @lists[person]
  }
  // Every unknown tile lies on some route.
  claim every tile in 0..@given.size {
    if @given[tile] is none {
      any route in @routes { route.tiles.has(tile) }
    }
  }

// Has everyone walk across `answer`, and then hides each tile of `hidden` where routes cross.
pub fn Puzzle.new(grid: Grid, routes: [Route], answer: [Material], hidden: [Int]) -> Puzzle {
  require answer.size == grid.tile_count()
  require routes.all(route => route.tiles.all(tile => 0 <= tile < answer.size))

  var given = List<Material?>()
  for tile, material in answer {
    given.push(if hidden.has(tile) and is_crossing(routes, tile) { none } else { material })
  }

  var lists = List<List<Int>>()
  for route in routes { lists.push(sparks_of(route.across(answer))) }
  Puzzle { grid, routes, lists, given, answer }
}

pub fn is_crossing(routes: [Route], tile: Int) -> Bool {
  routes.count(route => route.tiles.has(tile)) >= 2
}

pub fn Puzzle.is_unknown(self, tile: Int) -> Bool {
  0 <= tile < @given.size and @given[tile] is none
}

pub fn Puzzle.people(self) -> List<Int> { List.filled_by(@routes.size, person => person) }

pub fn Puzzle.people_on(self, tile: Int) -> List<Int> {
  claim every person: Int {
    result.has(person) == (0 <= person < @routes.size and @routes[person].tiles.has(tile))
  }

  @people().filter(person => @routes[person].tiles.has(tile))
}

// The tiles of a floor that have nothing on them yet.
pub fn gaps(floor: [Material?]) -> List<Int> {
  List.filled_by(floor.size, tile => tile).filter(tile => floor[tile] is none)
}

// Whether a finished floor gives every route exactly its list.
pub spec fn Puzzle.is_explained_by(self, floor: [Material]) -> Bool {
  floor.size == @given.size and every person in 0..@routes.size {
    sparks_from(0, @routes[person].across(floor)) == @lists[person]
  }
}
