// The panel with the level of help, the tally, and the buttons that act on the whole floor.
import icons
import ../game { game }
import ../preferences { Assistance }
import ../rules/puzzle { gaps }
import ./icon_button { IconButton }

pub view Tools(play: game) {
  <div class="tools">
    <AssistancePicker/>
    <p class="tally">
      <span>"{gaps(play.board.floor).size.with_noun("tile", "tiles")} to lay"</span>
      if play.attempt.shocks > 0 { " · {play.attempt.shocks.with_noun("shock", "shocks")}" }
    </p>
    <div class="edits">
      <IconButton
        label="Undo"
        icon={icons.undo_2}
        disabled={not play.moves.can_undo}
        on.click={play.moves.undo()}
      />
      <IconButton
        label="Redo"
        icon={icons.redo_2}
        disabled={not play.moves.can_redo}
        on.click={play.moves.redo()}
      />
      <IconButton
        label="Lift all your tiles"
        icon={icons.rotate_ccw}
        disabled={play.is_solved or play.board.floor == play.puzzle.given}
        on.click={play.lift_all()}
      />
      <IconButton
        label="Erase all marks"
        icon={icons.pencil_off}
        disabled={play.is_solved or play.marks.struck.is_empty()}
        on.click={play.pencil.erase_marks()}
      />
      <button
        class="small ink"
        disabled={play.pencil.tiles_to_ink == 0}
        on.click={play.pencil.ink_in()}
      >
        if play.pencil.tiles_to_ink == 0 {
          "Ink in"
        } else {
          "Ink in {play.pencil.tiles_to_ink.with_noun("tile", "tiles")}"
        }
      </button>
    </div>
  </div>
}

view AssistancePicker() {
  <div class="segmented" role="group" aria-label="How much the charts tell you">
    for choice in Assistance.all {
      <button
        class="small"
        aria-pressed={preferences.assistance == choice}
        data-tip={choice.summary}
        on.click={preferences.set_assistance(choice)}
      >
        {choice.label}
      </button>
    }
  </div>
}
