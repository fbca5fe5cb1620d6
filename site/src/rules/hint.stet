// Finds something useful to tell a player who's stuck.
import ./board { Board }
import ./charge { Material, fills }
import ./deduction { deductions, is_forced, needs_no_guessing }

// `forced` is the one material that the lists leave for the tile. It's none if the tile is a
// mistake, which has to be lifted before anything else can be trusted.
pub data Hint { tile: Int, forced: Material? }

// Prefers the tile that the player is already looking at.
pub fn hint_for(board: Board, selected: Int) -> Hint? {
  // A hint never names a wrong material, and never has anyone lift a tile that's right.
  claim if result is some(hint) {
    (laid, right) = (board.floor[hint.tile], board.puzzle.answer[hint.tile])
    match hint.forced {
      some(material) => laid is none and material == right
      none => laid is not none and laid != some(right)
    }
  }

  // A wrong tile comes first. Otherwise it's a gap that the lists settle, and not just one whose
  // answer the page knows.
  spec is_right = fills(board.puzzle.answer, board.floor)
  claim (result is some(hint) and hint.forced is none) == not is_right
  claim if is_right and result is some(hint) { is_forced(board.puzzle, board.floor, hint.tile) }
  claim if is_right
      and 0 <= selected < board.floor.size
      and is_forced(board.puzzle, board.floor, selected) {
    result?.tile == selected
  }

  // Nobody who has a gap left goes without a hint.
  claim if needs_no_guessing(board.puzzle) and board.floor.has(none) { result is not none }

  for tile, laid in board.floor {
    if laid is some(material) and material != board.puzzle.answer[tile] {
      return Hint { tile, forced: none }
    }
  }

  found = deductions(board.puzzle, board.floor)
  if found.is_empty() { return none }
  best = found[found.find_where(deduction => deduction.tile == selected) else 0]
  Hint { tile: best.tile, forced: best.material }
}
