// The selected tile, and the people whose charts show.
import ../rules/focus { Focus }
import ../rules/grid { Heading }
import ./progress { progress }

pub helper tile_selection(saved: progress) {
  var focus = Focus(saved.board)
  pub live tile = @focus.tile
  pub live people = @focus.people

  pub fn select(tile: Int) {
    if saved.puzzle.is_unknown(tile) { @focus = @focus.moved_to(saved.puzzle, tile) }
  }

  pub fn step(heading: Heading) { @focus = @focus.stepped(saved.puzzle, heading) }

  pub fn follow(person: Int) { @focus = @focus.following(saved.board, person) }

  pub fn go_to_first_gap() { @focus = Focus(saved.board) }
}
