// All that changes while someone plays one floor.
import extra/undo
import ./parade { parade }
import ./rules/board { Board }
import ./rules/building { FloorNumber }
import ./rules/charge { Material }
import ./rules/focus { Focus }
import ./rules/grid { Heading }
import ./rules/hint { Hint, hint_for }
import ./rules/ink { inked }
import ./rules/marks { Marks, Refusal }
import ./rules/puzzle { gaps }
import ./saves

// Where things stand. The same tiles in a later game are a different position.
data Position { restarts: Int, floor: List<Material?> }

// All that Undo takes back.
pub data Work { floor: List<Material?>, marks: Marks }

pub helper game(floor_number: FloorNumber) {
  pub live number = floor_number
  pub live puzzle = building.puzzle_on(@number)
  pub live attempt = saves.attempt_on(@number)
  pub live board = Board(@puzzle, @attempt.laid)
  pub live marks = @attempt.marks
  pub live standings = @puzzle.people().map(person => @board.standing(person))
  pub live is_solved = @board.is_solved()
  live inked_floor = inked(@board.floor, @marks)
  pub live tiles_to_ink = gaps(@board.floor).size - gaps(@inked_floor).size
  pub live walkers = parade(@board)
  pub var focus = Focus(@board)
  pub var history = undo.History<Work>.new()
  live position = Position { restarts: @attempt.restarts, floor: @board.floor }
  live work = Work { floor: @board.floor, marks: @marks }
  var last_made_here = (@position, @marks)

  // A hint shows only in the position that it was asked for in, and not once the save that counted
  // it has been erased.
  var last_hint: (Position, Hint)? = none

  pub live hint: Hint? = if @last_hint is some((asked_in, given))
      and asked_in == @position
      and given.still_applies(@marks)
      and @attempt.hints > 0 {
    given
  } else {
    none
  }

  pub var is_spelled_out = false
  pub var is_pencil_on = false

  // Why the selected tile's marks weren't changed, until the player does something else.
  pub var refusal: Refusal? = none

  task forget_refusal {
    restart on @work, @focus, @is_pencil_on

    @refusal = none
  }

  // Otherwise Undo would erase what was done in another tab.
  task forget_stale_history {
    restart on @position, @marks

    if (@position, @marks) != @last_made_here { @history.clear() }
  }

  pub fn select(tile: Int) {
    if @puzzle.is_unknown(tile) { @focus = @focus.moved_to(@puzzle, tile) }
  }

  pub fn move_focus(heading: Heading) { @focus = @focus.stepped(@puzzle, heading) }

  pub fn follow(person: Int) { @focus = @focus.following(@board, person) }

  pub fn toggle_pencil() {
    if not @is_solved { @is_pencil_on = not @is_pencil_on }
  }

  // What a material's button or key does to the selected tile.
  pub fn choose(material: Material) {
    if @is_pencil_on { mark(material) } else { lay(material) }
  }

  fn mark(material: Material) {
    var changed = copy @work
    @refusal = changed.marks.toggle(@board.floor, @focus.tile, material)
    if @refusal is none { make_move(changed) } else { reveal_advice() }
  }

  fn lay(material: Material) {
    objectors = @board.objectors(@focus.tile, material)
    floor = @board.laying(@focus.tile, material).floor
    make_move(Work { ..@work, floor }, shocks: if objectors.is_empty() { 0 } else { 1 })
  }

  pub fn ink_in() {
    make_move(Work { ..@work, floor: @inked_floor }, shocks: @board.shocks_for(@inked_floor))
  }

  pub fn lift() {
    make_move(Work { ..@work, floor: @board.laying(@focus.tile, none).floor })
  }

  pub fn lift_all() { make_move(Work { ..@work, floor: @puzzle.given }) }

  pub fn erase_marks() { make_move(Work { ..@work, marks: Marks() }) }

  pub fn step_back() {
    var changed = copy @work
    if @history.undo(edit changed) { keep(changed) }
  }

  pub fn step_forward() {
    var changed = copy @work
    if @history.redo(edit changed) { keep(changed) }
  }

  // Asking again spells out the same hint, and costs no more.
  pub fn ask_for_hint() {
    @refusal = none
    @is_spelled_out = @hint is not none
    found = @hint else hint_for(@board, @marks, @focus.tile) else return
    if @hint is none {
      var next = copy @attempt
      next.record_hint()
      if not saves.save(@attempt, next) { return }
    }

    @last_hint = (@position, found)
    select(found.tile)
    reveal_advice()
  }

  // A short window may have been scrolled away from it.
  fn reveal_advice() { Window.scroll_into_view("coach") }

  pub fn play_again() {
    var next = copy @attempt
    next.start_over()
    _ = saves.save(@attempt, next)
    @focus = Focus(@board)
    @is_pencil_on = false
  }

  fn make_move(changed: Work, shocks: Size = 0) {
    if @is_solved or changed == @work { return }
    @history.record(@work)
    keep(changed, shocks: shocks)
  }

  fn keep(changed: Work, shocks: Size = 0) {
    (before, after) = (@board, Board(@puzzle, changed.floor))
    var next = copy @attempt
    next.record_move(after, changed.marks, shocks)
    if not saves.save(@attempt, next) {
      @history.clear()
      return
    }

    @walkers.react(before, after)
    if after.is_solved() { @history.clear() }
    @last_made_here = (@position, @marks)
  }
}
