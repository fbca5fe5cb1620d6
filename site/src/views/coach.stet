// A line of advice, and the button that asks for more.
import icons { Icon }
import ../advice
import ../game { game }
import ../preferences

pub view Coach(play: game) {
  live complaint = advice.complaint(play.board)

  <div
    id="coach"
    class="coach"
    class.hinting={play.hints.shown is not none}
    class.shocked={@complaint is not none}
  >
    <p role="status">
      if play.hints.shown is some(hint) {
        if play.hints.is_spelled_out {
          {advice.spell_out(play.board, hint)}
        } else {
          {advice.nudge(play.board, hint)}
        }
      } else if @complaint is some(complaint) {
        {complaint}
      } else if play.pencil.refusal is not none {
        ""
      } else if play.pencil.is_on {
        "Pencil is on. Choose a material to strike it off the selected gap, or to restore it."
      } else if play.number == 1 {
        {advice.lobby_lesson(play.board, play.selection.tile)}
      } else {
        "Pick a dashed tile, and lay the material that suits both of its routes. "
        {preferences.assistance.summary}
      }
      if play.pencil.refusal is some(refusal) {
        <strong class="refusal">
          {advice.why_refused(play.board, play.selection.tile, refusal)}
        </strong>
      }
    </p>
    <button on.click={play.ask_for_hint()}>
      <Icon name={icons.lightbulb}/>
      if play.hints.shown is some(hint)
          and hint.remedy is not :lift
          and not play.hints.is_spelled_out {
        "Tell me"
      } else {
        "Hint"
      }
    </button>
  </div>
}
