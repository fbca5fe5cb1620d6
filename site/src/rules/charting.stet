// Which ways a person's chart draws, given the tiles, the marks and the level of help.
import ./board { Board }
import ./completion { has_a_way }
import ./marks { Marks }
import ./outlook { Move, moves_by_flooring, moves_that_fit }

// `no_way_fits` means that the list could be completed, but for the marks.
pub data Charting { columns: List<List<Move>>, no_way_fits: Bool }

// Guided and Classic charts follow the lists, and Expert's don't.
pub fn chart_for(board: Board, marks: Marks, person: Int, follows_lists: Bool) -> Charting {
  require 0 <= person < board.puzzle.routes.size

  strip = board.puzzle.routes[person].tiles.map(tile => marks.choices_on(board.floor, tile))
  list = board.puzzle.lists[person]

  // Where nothing fits the list, the chart shows what the floor does instead.
  if not follows_lists or board.standing(person) == :impossible {
    return Charting { columns: moves_by_flooring(strip), no_way_fits: false }
  }

  if not has_a_way(strip, list) {
    return Charting { columns: moves_by_flooring(strip), no_way_fits: true }
  }

  Charting { columns: moves_that_fit(strip, list), no_way_fits: false }
}
