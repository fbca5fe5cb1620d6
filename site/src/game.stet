// All that changes while someone plays one floor. Each part has its own file in game/, and what's
// here is the commands that take more than one of them.
import ./game/hints { hint_giver }
import ./game/moves { undoable_moves }
import ./game/pencil { pencil_tool }
import ./game/progress { Position, progress }
import ./game/selection { tile_selection }
import ./parade { parade }
import ./rules/building { FloorNumber }
import ./rules/charge { Material }

pub helper game(floor_number: FloorNumber) {
  // This stays private, so that a view can read the saved game but has to change it by a command.
  live saved = progress(floor_number)
  pub live number = floor_number
  pub live puzzle = @saved.puzzle
  pub live attempt = @saved.attempt
  pub live board = @saved.board
  pub live marks = @saved.marks
  pub live is_solved = @saved.is_solved
  pub live standings = @puzzle.people().map(person => @board.standing(person))
  pub live broken_routes = @board.people_who_are(:impossible)

  pub live walkers = parade(@board)
  pub live selection = tile_selection(@saved)
  pub live moves = undoable_moves(@saved, @walkers)
  pub live pencil = pencil_tool(@saved, @selection, @moves)
  pub live hints = hint_giver(@saved)

  // What a material's button or key does to the selected tile.
  pub fn choose(material: Material) {
    if not @pencil.is_on { lay(material) } else if not @pencil.mark(material) { reveal_advice() }
  }

  fn lay(material: Material) {
    objectors = @board.objectors(@selection.tile, material)
    floor = @board.laying(@selection.tile, material).floor
    change_floor(floor, shocks: if objectors.is_empty() { 0 } else { 1 })
  }

  pub fn lift() { change_floor(@board.laying(@selection.tile, none).floor) }

  pub fn lift_all() { change_floor(@puzzle.given) }

  fn change_floor(floor: [Material?], shocks: Size = 0) {
    @moves.make(Position { ..@saved.position, floor }, shocks: shocks)
  }

  pub fn ask_for_hint() {
    @pencil.dismiss_refusal()
    hint = @hints.ask(@selection.tile) else return
    @selection.select(hint.tile)
    reveal_advice()
  }

  // A short window may have been scrolled away from it.
  fn reveal_advice() { Window.scroll_into_view("coach") }

  pub fn play_again() {
    // If the save is refused, this tab takes up the game that another has begun. That's new to it
    // too, so it opens in the same way.
    _ = @saved.save(:new_game)
    @selection.go_to_first_gap()
    @pencil.turn_off()
  }
}
