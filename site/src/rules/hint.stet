// Finds something useful to tell a player who's stuck.
import ./board { Board }
import ./charge { Material, fills }
import ./deduction { deductions, is_forced, needs_no_guessing }
import ./marks { Mark, Marks }

// A wrong tile has to be lifted, and a wrong mark restored, before anything else can be trusted.
// What's to be laid is the one material that the lists leave for the tile.
pub type Remedy = lift | restore(Material) | lay(Material)

pub data Hint { tile: Int, remedy: Remedy }

// Marking ends a hint only by removing the mark that it's about.
pub fn Hint.still_applies(self, marks: Marks) -> Bool {
  if @remedy is :restore(material) { marks.has(@tile, material) } else { true }
}

// Whether this is a gap whose right material is struck.
spec fn is_marked_wrong(board: Board, marks: Marks, tile: Int) -> Bool {
  0 <= tile < board.floor.size
    and board.floor[tile] is none
    and marks.struck.has(Mark { tile, material: board.puzzle.answer[tile] })
}

// Prefers the tile that the player is already looking at.
pub fn hint_for(board: Board, marks: Marks, selected: Int) -> Hint? {
  // A hint never names a wrong material, and never has anyone lift a tile that's right.
  claim if result is some(hint) {
    (laid, right) = (board.floor[hint.tile], board.puzzle.answer[hint.tile])
    match hint.remedy {
      :lay(material) | :restore(material) => laid is none and material == right
      :lift => laid is not none and laid != some(right)
    }
  }

  // A wrong tile comes first.
  spec is_right = fills(board.puzzle.answer, board.floor)
  claim (result is some(hint) and hint.remedy is :lift) == not is_right

  // Next comes a wrong mark: the selected gap's, or else the first in reading order.
  spec has_wrong_mark = any tile in 0..board.floor.size { is_marked_wrong(board, marks, tile) }
  claim (result is some(hint) and hint.remedy is :restore(_)) == (is_right and has_wrong_mark)
  claim if result is some(hint) and hint.remedy is :restore(_) {
    is_marked_wrong(board, marks, hint.tile)
      and if is_marked_wrong(board, marks, selected) {
        hint.tile == selected
      } else {
        every earlier in 0..hint.tile { not is_marked_wrong(board, marks, earlier) }
      }
  }

  // Otherwise it's a gap that the lists settle, and not just one whose answer the page knows.
  spec is_all_right = is_right and not has_wrong_mark
  claim if is_all_right and result is some(hint) { is_forced(board.puzzle, board.floor, hint.tile) }
  claim if is_all_right
      and 0 <= selected < board.floor.size
      and is_forced(board.puzzle, board.floor, selected) {
    result?.tile == selected
  }

  // Nobody who has a gap left goes without a hint.
  claim if needs_no_guessing(board.puzzle) and board.floor.has(none) { result is not none }

  answer = board.puzzle.answer
  for tile, laid in board.floor {
    if laid is some(material) and material != answer[tile] { return Hint { tile, remedy: :lift } }
  }

  if 0 <= selected < answer.size and marks.shows(board.floor, selected, answer[selected]) {
    return Hint { tile: selected, remedy: :restore(answer[selected]) }
  }

  for tile, right in answer {
    if marks.shows(board.floor, tile, right) { return Hint { tile, remedy: :restore(right) } }
  }

  found = deductions(board.puzzle, board.floor)
  if found.is_empty() { return none }
  best = found[found.find_where(deduction => deduction.tile == selected) else 0]
  Hint { tile: best.tile, remedy: :lay(best.material) }
}
