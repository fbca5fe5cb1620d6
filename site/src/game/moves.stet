// Changes to the tiles and the marks, and the Undo that takes them back.
import extra/undo { History }
import ../parade { parade }
import ../rules/board { Board }
import ./progress { Position, progress }

pub helper undoable_moves(saved: progress, walkers: parade) {
  var history = History<Position>.new()
  var last_made_here = saved.position
  pub live can_undo = @history.can_undo()
  pub live can_redo = @history.can_redo()

  // Otherwise Undo would erase what was done in another tab.
  task forget_stale_history {
    restart on saved.position

    if saved.position != @last_made_here { @history.clear() }
  }

  // Makes a new move, which is one step for Undo.
  pub fn make(next: Position, shocks: Size = 0) {
    if saved.is_solved or next == saved.position { return }
    @history.record(saved.position)
    save_position(next, shocks: shocks)
  }

  pub fn undo() {
    var earlier = copy saved.position
    if @history.undo(edit earlier) { save_position(earlier) }
  }

  pub fn redo() {
    var later = copy saved.position
    if @history.redo(edit later) { save_position(later) }
  }

  // Call this once the history has taken its step.
  fn save_position(next: Position, shocks: Size = 0) {
    (before, after) = (saved.board, Board(saved.puzzle, next.floor))
    if not saved.save(:move(after, next.marks, shocks)) {
      // The history now has a step that never happened.
      @history.clear()
      return
    }

    walkers.react(before, after)
    if after.is_solved() { @history.clear() }
    @last_made_here = saved.position
  }
}
