// All that changes while someone plays one floor.
import ./rules/board { Board }
import ./rules/building { FloorNumber }

pub helper game(number: FloorNumber) {
  pub live puzzle = building.puzzle_on(number)
  pub live board = Board(@puzzle, [])
}
