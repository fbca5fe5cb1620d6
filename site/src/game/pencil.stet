// Marking the selected tile, and inking in the gaps that the marks have settled.
import ../rules/charge { Material }
import ../rules/ink { inked }
import ../rules/marks { Marks, Refusal }
import ../rules/puzzle { gaps }
import ./moves { undoable_moves }
import ./progress { Position, progress }
import ./selection { tile_selection }

pub helper pencil_tool(saved: progress, selection: tile_selection, moves: undoable_moves) {
  pub var is_on = false

  // Why the selected tile's marks weren't changed, until the player does something else.
  pub var refusal: Refusal? = none

  live inked_floor = inked(saved.board.floor, saved.marks)
  pub live tiles_to_ink = gaps(saved.board.floor).size - gaps(@inked_floor).size

  task forget_old_refusal {
    restart on saved.board.floor, saved.marks, selection.tile, selection.people, @is_on

    dismiss_refusal()
  }

  pub fn dismiss_refusal() { @refusal = none }

  pub fn toggle() {
    if not saved.is_solved { @is_on = not @is_on }
  }

  pub fn turn_off() { @is_on = false }

  // Strikes a material off the selected gap, or restores it. Returns false if that's refused.
  pub fn mark(material: Material) -> Bool {
    var next = copy saved.position
    @refusal = next.marks.toggle(saved.board.floor, selection.tile, material)
    if @refusal is none { moves.make(next) }
    @refusal is none
  }

  pub fn erase_marks() { moves.make(Position { ..saved.position, marks: Marks() }) }

  pub fn ink_in() {
    shocks = saved.board.shocks_for(@inked_floor)
    moves.make(Position { ..saved.position, floor: @inked_floor }, shocks: shocks)
  }
}
