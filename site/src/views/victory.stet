// What takes the place of the advice once a floor is solved.
import ../game { game }
import ../rules/attempt { Attempt }
import ../rules/building { FloorNumber }
import ./lift { go_to_floor }

pub view Victory(play: game) {
  <section class="victory" aria-label="Result">
    <div role="status">
      <h2>"Every spark is explained!"</h2>
      <p>{summary(play.attempt)}</p>
    </div>
    <div class="row">
      <button class="ghost" on.click={play.play_again()}>"Play again"</button>
      if FloorNumber.of(play.number + 1) is some(next) {
        <button class="primary" autofocus on.click={go_to_floor(next)}>"Up to floor {next}"</button>
      }
    </div>
  </section>
}

fn summary(attempt: Attempt) -> Text {
  if attempt.is_flawless() { return "Flawless: no shocks and no hints." }
  "It took {attempt.shocks.with_noun("shock", "shocks")} and {attempt.hints.with_noun("hint", "hints")}."
}
