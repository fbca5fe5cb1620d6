// Which ways a person's chart draws, given the tiles, the marks and the level of help.
import ./board { Board }
import ./charge { Material, fills, sparks_from }
import ./completion { has_a_way }
import ./deduction { is_possible }
import ./marks { Mark, Marks }
import ./outlook { Move, Way, has_no_repeats, makes, moves_by_flooring, moves_that_fit, shows }

// `no_way_fits` means that the list could be completed, but for the marks.
pub data Charting { columns: List<List<Move>>, no_way_fits: Bool }

// Whether `walk` keeps the tiles that are laid on a route, and has no struck material on its gaps.
spec fn is_allowed(walk: [Material], board: Board, marks: Marks, person: Int) -> Bool {
  require 0 <= person < board.puzzle.routes.size

  tiles = board.puzzle.routes[person].tiles
  walk.size == tiles.size and every at in 0..walk.size {
    match board.floor[tiles[at]] {
      some(laid) => walk[at] == laid
      none => not marks.struck.has(Mark { tile: tiles[at], material: walk[at] })
    }
  }
}

// Guided and Classic charts follow the lists, and Expert's don't.
pub fn chart_for(board: Board, marks: Marks, person: Int, follows_lists: Bool) -> Charting {
  require 0 <= person < board.puzzle.routes.size
  spec tiles = board.puzzle.routes[person].tiles
  spec sparks = board.puzzle.lists[person]
  spec could_follow = follows_lists and is_possible(board.puzzle, board.floor, person)
  spec has_fitting_way = any way: Way {
    is_allowed(way.walk, board, marks, person) and sparks_from(0, way.walk) == sparks
  }

  claim result.no_way_fits == (could_follow and not has_fitting_way)
  claim result.columns.size == tiles.size + 1
  claim every moves in result.columns { has_no_repeats(moves) }

  // It shows every step of the ways that the level of help and the marks allow, and no other.
  spec ignores_list = not could_follow or not has_fitting_way
  claim every walk: List<Material> {
    if is_allowed(walk, board, marks, person) and (ignores_list or sparks_from(0, walk) == sparks) {
      every at in 0..=tiles.size { shows(result.columns[at], walk, at) }
    }
  }

  claim every at in 0..=tiles.size {
    every move in result.columns[at] {
      any way: Way {
        is_allowed(way.walk, board, marks, person)
          and (ignores_list or sparks_from(0, way.walk) == sparks)
          and makes(way.walk, at, move)
      }
    }
  }

  // A player whose tiles and marks are all right is never led away from the true walk.
  spec answer = board.puzzle.answer
  spec is_all_right = fills(answer, board.floor) and every tile in 0..answer.size {
    board.floor[tile] is not none or not marks.struck.has(Mark { tile, material: answer[tile] })
  }

  claim if is_all_right {
    not result.no_way_fits and every at in 0..=tiles.size {
      shows(result.columns[at], board.puzzle.routes[person].across(answer), at)
    }
  }

  strip = board.puzzle.routes[person].tiles.map(tile => marks.choices_on(board.floor, tile))
  list = board.puzzle.lists[person]

  // Where nothing fits the list, the chart shows what the floor does instead.
  if not follows_lists or board.standing(person) == :impossible {
    return Charting { columns: moves_by_flooring(strip), no_way_fits: false }
  }

  if not has_a_way(strip, list) {
    return Charting { columns: moves_by_flooring(strip), no_way_fits: true }
  }

  Charting { columns: moves_that_fit(strip, list), no_way_fits: false }
}
