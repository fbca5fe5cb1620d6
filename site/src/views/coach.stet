// A line of advice, and the button that asks for more.
import icons { Icon }
import ../advice
import ../game { game }

pub view Coach(play: game) {
  <div
    id="coach"
    class="coach"
    class.hinting={play.hints.shown is not none}
    class.shocked={not play.broken_routes.is_empty()}
  >
    <p role="status">
      if advice.for_now(play) is some(words) { {words} }
      if play.pencil.refusal is some(refusal) {
        <strong class="refusal">
          {advice.why_refused(play.board, play.selection.tile, refusal)}
        </strong>
      }
    </p>
    <button on.click={play.ask_for_hint()}>
      <Icon name={icons.lightbulb}/>
      if play.hints.shown is some(hint)
          and hint.remedy is not :lift
          and not play.hints.is_spelled_out {
        "Tell me"
      } else {
        "Hint"
      }
    </button>
  </div>
}
