// Where things go on the floor plan. The room's top left corner is at 0, 0.
import ../rules/grid { Grid, Spot }
import ../rules/puzzle { Route }

pub const tile_size = 100

pub data Point { x: F64, y: F64 }

pub fn Point.text(self) -> Text { "{@x.to_fixed(0)} {@y.to_fixed(0)}" }

fn Point.toward(self, other: Point, share: F64) -> Point {
  Point { x: @x + (other.x - @x) * share, y: @y + (other.y - @y) * share }
}

pub fn center_of(spot: Spot) -> Point {
  Point { x: (F64(spot.column) + 0.5) * F64(tile_size), y: (F64(spot.row) + 0.5) * F64(tile_size) }
}

// A route as an SVG path. Its corners are rounded, so two routes that turn on one tile stay apart.
pub fn route_path(grid: Grid, route: Route) -> Text {
  points = route.spots(grid).map(center_of)
  var path = "M{points[0].text()} L{points[0].toward(points[1], 0.5).text()}"
  for at in 1..points.size - 1 {
    path.add(" Q{points[at].text()} {points[at].toward(points[at + 1], 0.5).text()}")
  }

  path + " L{center_of(route.door).text()}"
}

// The outline of a spark, around 0, 0.
pub const starburst =
  "M0-44 10-23 31-31 23-10 44 0 23 10 31 31 10 23 0 44-10 23-31 31-23 10-44 0-23-10-31-31-10-23z"

// The point on that path which is `position` steps from the start.
pub fn point_along(points: [Point], position: F64) -> Point {
  last = points.size - 1
  nearest = position.round().to_int_clamped(0, last)
  (middle, past) = (points[nearest], position - F64(nearest))
  if nearest == 0 { return middle.toward(points[1], past) }
  if nearest == last { return middle.toward(points[last - 1], -past) }

  // This is de Casteljau's construction of the curve across one tile.
  (entry, exit) = (middle.toward(points[nearest - 1], 0.5), middle.toward(points[nearest + 1], 0.5))
  share = past + 0.5
  entry.toward(middle, share).toward(middle.toward(exit, share), share)
}

test "a walker keeps to the line, and cuts its corners" {
  points = [Point { x: 0.0, y: 0.0 }, Point { x: 80.0, y: 0.0 }, Point { x: 80.0, y: 80.0 }]
  places = [0.25, 0.5, 1.0, 1.75, 2.0].map(position => point_along(points, position).text())
  expect places == ["20 0", "40 0", "70 10", "80 60", "80 80"]
}
