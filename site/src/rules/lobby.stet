// The first floor, which is drawn by hand so that it teaches one material at a time.
import ./charge { Material }
import ./grid { Grid, Spot }
import ./puzzle { Puzzle, Route }

const flooring: List<Material> = [
  :wood, :carpet, :carpet, :wood,
  :carpet, :carpet, :metal, :carpet,
  :carpet, :wood, :carpet, :wood,
]

pub fn lobby() -> Puzzle {
  routes = [
    Route {
      start: Spot { column: -1, row: 1 },
      tiles: [4, 5, 6, 7],
      door: Spot { column: 4, row: 1 },
    },
    Route {
      start: Spot { column: 0, row: -1 },
      tiles: [0, 1, 5, 9],
      door: Spot { column: 1, row: 3 },
    },
    Route {
      start: Spot { column: 3, row: -1 },
      tiles: [3, 2, 6, 10, 9, 8],
      door: Spot { column: -1, row: 2 },
    },
  ]
  Puzzle(Grid { columns: 4, rows: 3 }, routes, flooring, [5, 6, 9])
}
