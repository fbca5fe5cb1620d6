// Where things go on the floor plan. The room's top left corner is at 0, 0.
import ../rules/grid { Grid, Spot }
import ../rules/puzzle { Route }

pub const tile_size = 100

pub data Point { x: F64, y: F64 }

pub fn Point.text(self) -> Text { "{@x.to_fixed(0)} {@y.to_fixed(0)}" }

fn Point.toward(self, other: Point, share: F64) -> Point {
  Point { x: @x + (other.x - @x) * share, y: @y + (other.y - @y) * share }
}

pub fn center_of(spot: Spot) -> Point {
  Point { x: (F64(spot.column) + 0.5) * F64(tile_size), y: (F64(spot.row) + 0.5) * F64(tile_size) }
}

// A route as an SVG path. Its corners are rounded, so two routes that turn on one tile stay apart.
pub fn route_path(grid: Grid, route: Route) -> Text {
  points = route.spots(grid).map(center_of)
  var path = "M{points[0].text()} L{points[0].toward(points[1], 0.5).text()}"
  for at in 1..points.size - 1 {
    path.add(" Q{points[at].text()} {points[at].toward(points[at + 1], 0.5).text()}")
  }

  path + " L{center_of(route.door).text()}"
}

// The outline of a spark, around 0, 0.
pub const starburst =
  "M0-44 10-23 31-31 23-10 44 0 23 10 31 31 10 23 0 44-10 23-31 31-23 10-44 0-23-10-31-31-10-23z"
