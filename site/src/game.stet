// All that changes while someone plays one floor.
import extra/undo
import ./parade { parade }
import ./rules/board { Board }
import ./rules/building { FloorNumber }
import ./rules/charge { Material }
import ./rules/focus { Focus }
import ./rules/grid { Heading }
import ./rules/hint { Hint, hint_for }
import ./saves

// Where things stand. The same tiles in a later game are a different position.
data Position { restarts: Int, floor: List<Material?> }

pub helper game(floor_number: FloorNumber) {
  pub live number = floor_number
  pub live puzzle = building.puzzle_on(@number)
  pub live attempt = saves.attempt_on(@number)
  pub live board = Board(@puzzle, @attempt.laid)
  pub live standings = @puzzle.people().map(person => @board.standing(person))
  pub live is_solved = @board.is_solved()
  pub live walkers = parade(@board)
  pub var focus = Focus(@board)
  pub var history = undo.History<List<Material?>>.new()
  live position = Position { restarts: @attempt.restarts, floor: @board.floor }
  var last_made_here = @position

  // A hint shows only in the position that it was asked for in, and not once the save that counted
  // it has been erased.
  var last_hint: (Position, Hint)? = none

  pub live hint: Hint? = if @last_hint is some((asked_in, given))
      and asked_in == @position
      and @attempt.hints > 0 {
    given
  } else {
    none
  }

  pub var is_spelled_out = false

  // Otherwise Undo would erase what was done in another tab.
  task forget_stale_history {
    restart on @position

    if @position != @last_made_here { @history.clear() }
  }

  pub fn select(tile: Int) {
    if @puzzle.is_unknown(tile) { @focus = @focus.moved_to(@puzzle, tile) }
  }

  pub fn move_focus(heading: Heading) { @focus = @focus.stepped(@puzzle, heading) }

  pub fn follow(person: Int) { @focus = @focus.following(@board, person) }

  // Puts a material on the selected tile.
  pub fn lay(material: Material) {
    objectors = @board.objectors(@focus.tile, material)
    make_move(@board.laying(@focus.tile, material).floor, is_shock: not objectors.is_empty())
  }

  pub fn lift() { make_move(@board.laying(@focus.tile, none).floor) }

  pub fn lift_all() { make_move(@puzzle.given) }

  pub fn step_back() {
    var floor = copy @board.floor
    if @history.undo(edit floor) { keep(floor) }
  }

  pub fn step_forward() {
    var floor = copy @board.floor
    if @history.redo(edit floor) { keep(floor) }
  }

  // Asking again spells out the same hint, and costs no more.
  pub fn ask_for_hint() {
    @is_spelled_out = @hint is not none
    found = @hint else hint_for(@board, @focus.tile) else return
    if @hint is none {
      var next = copy @attempt
      next.record_hint()
      if not saves.save(@attempt, next) { return }
    }

    @last_hint = (@position, found)
    select(found.tile)
  }

  pub fn play_again() {
    var next = copy @attempt
    next.start_over()
    _ = saves.save(@attempt, next)
    @focus = Focus(@board)
  }

  fn make_move(floor: [Material?], is_shock: Bool = false) {
    if @is_solved or floor == @board.floor { return }
    @history.record(@board.floor)
    keep(floor, is_shock: is_shock)
  }

  fn keep(floor: [Material?], is_shock: Bool = false) {
    (before, after) = (@board, Board(@puzzle, floor))
    var next = copy @attempt
    next.record_move(after, is_shock)
    if not saves.save(@attempt, next) {
      @history.clear()
      return
    }

    @walkers.react(before, after)
    if after.is_solved() { @history.clear() }
    @last_made_here = @position
  }
}
