// All that changes while someone plays one floor.
import extra/undo
import ./rules/board { Board }
import ./rules/building { FloorNumber }
import ./rules/charge { Material }
import ./rules/focus { Focus }
import ./saves { Attempt }

pub helper game(floor_number: FloorNumber) {
  pub live number = floor_number
  pub live puzzle = building.puzzle_on(@number)
  pub live attempt = saves.attempt_on(@number)
  pub live board = Board(@puzzle, @attempt.laid)
  pub live standings = @puzzle.people().map(person => @board.standing(person))
  pub live is_solved = @board.is_solved()
  pub var focus = Focus(@board)
  pub var history = undo.History<List<Material?>>.new()
  var last_laid_here = @board.floor

  // Otherwise Undo would erase what was done in another tab.
  task forget_stale_history {
    restart on @board.floor

    if @board.floor != @last_laid_here { @history.clear() }
  }

  pub fn select(tile: Int) {
    if @puzzle.is_unknown(tile) { @focus = @focus.moved_to(@puzzle, tile) }
  }

  pub fn follow(person: Int) { @focus = @focus.following(@board, person) }

  // Puts a material on the selected tile.
  pub fn lay(material: Material) {
    objectors = @board.objectors(@focus.tile, material)
    make_move(@board.laying(@focus.tile, material).floor, is_shock: not objectors.is_empty())
  }

  pub fn lift() { make_move(@board.laying(@focus.tile, none).floor) }

  pub fn lift_all() { make_move(@puzzle.given) }

  pub fn step_back() {
    var floor = copy @board.floor
    if @history.undo(edit floor) { keep(floor) }
  }

  pub fn step_forward() {
    var floor = copy @board.floor
    if @history.redo(edit floor) { keep(floor) }
  }

  pub fn play_again() {
    saves.save(Attempt { number: @number, best: @attempt.best })
    @focus = Focus(@board)
  }

  fn make_move(floor: [Material?], is_shock: Bool = false) {
    if @is_solved or floor == @board.floor { return }
    @history.record(@board.floor)
    keep(floor, is_shock: is_shock)
  }

  fn keep(floor: [Material?], is_shock: Bool = false) {
    var next = Attempt { ..@attempt, laid: floor }
    if is_shock { next.shocks += 1 }
    if Board(@puzzle, floor).is_solved() {
      next.record_win()
      @history.clear()
    }

    @last_laid_here = floor
    saves.save(next)
  }
}
