// What the tests expect of any room's routes.
import ./grid { Grid, Spot }
import ./puzzle { Route }

// Each goes from the corridor back to it, a tile at a time. None crosses itself, and no two share a
// stride.
pub fn expect_traceable(room: Grid, routes: [Route], most_steps: Int) {
  var strides = List<(Spot, Spot)>()
  for route in routes {
    expect room.tile_at(route.start) is none and room.tile_at(route.door) is none
    expect 4 <= route.tiles.size <= most_steps and Set.of(route.tiles).size == route.tiles.size
    spots = route.spots(room)
    for at in 1..spots.size {
      (from, to) = (spots[at - 1], spots[at])
      expect (from.column - to.column).abs() + (from.row - to.row).abs() == 1
      expect not strides.has((from, to)) and not strides.has((to, from))
      strides.push((from, to))
    }
  }
}
