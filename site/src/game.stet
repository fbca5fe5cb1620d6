// All that changes while someone plays one floor.
import extra/undo
import ./rules/board { Board }
import ./rules/building { FloorNumber }
import ./rules/charge { Material }
import ./rules/deduction { with_tile }
import ./rules/focus { Focus }

pub helper game(number: FloorNumber) {
  pub live puzzle = building.puzzle_on(number)
  var laid = List<Material?>()
  pub live board = Board(@puzzle, @laid)
  pub live standings = @puzzle.people().map(person => @board.standing(person))
  pub live is_solved = @board.is_solved()
  pub var focus = Focus(@board)
  pub var history = undo.History<List<Material?>>.new()

  pub fn select(tile: Int) {
    if @puzzle.is_unknown(tile) { @focus = @focus.moved_to(@puzzle, tile) }
  }

  pub fn follow(person: Int) { @focus = @focus.following(@board, person) }

  // Puts a material on the selected tile, or with none, lifts what's there.
  pub fn lay(material: Material?) { change_floor(with_tile(@board.floor, @focus.tile, material)) }

  pub fn lift_all() { change_floor(@puzzle.given) }

  pub fn step_back() {
    var floor = @board.floor
    if @history.undo(edit floor) { @laid = floor }
  }

  pub fn step_forward() {
    var floor = @board.floor
    if @history.redo(edit floor) { @laid = floor }
  }

  fn change_floor(floor: [Material?]) {
    if floor == @board.floor { return }
    @history.record(@board.floor)
    @laid = floor
  }
}
