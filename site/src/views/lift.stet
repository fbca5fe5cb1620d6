// The lift, which goes to any floor and shows how each one is going.
import icons { Icon }
import router
import ../rules/attempt { Attempt }
import ../rules/building { FloorNumber, named_floors, title_of, top_floor }
import ../saves
import ../taps

pub fn go_to_floor(number: FloorNumber) { router.push("?floor={number}") }

pub view Lift(current: FloorNumber, on.close) {
  fn ride_to(number: FloorNumber) {
    on.close()
    if number != current { go_to_floor(number) }
  }

  fn ride_anywhere() {
    ride_to(named_floors + 1 + Random.below(top_floor - named_floors))
  }

  <taps.Dialog class="lift" aria-label="Choose a floor" on.close={on.close()}>
    <header>
      <h2>"Which floor?"</h2>
      <button class="ghost icon" aria-label="Close" on.click={on.close()}>
        <Icon name={icons.x}/>
      </button>
    </header>
    <div class="stops">
      for number in stops(saves.floors_played) {
        attempt = saves.attempt_on(number)
        <button
          class="plain stop {attempt.best.name}"
          aria-current={if number == current { "page" }}
          on.click={ride_to(number)}
        >
          <b>"{number}"</b>
          <span>{title_of(number)}<small>{progress_text(attempt)}</small></span>
        </button>
      }
    </div>
    <footer>
      <p class="muted">"The tower goes on up to floor {top_floor}."</p>
      <button on.click={ride_anywhere()}><Icon name={icons.dices}/>"Surprise me"</button>
    </footer>
  </taps.Dialog>
}

// The named floors, and then any in the tower that have been played.
fn stops(played: [FloorNumber]) -> List<Int> {
  in_tower = played.map(number => Int(number)).filter(number => number > named_floors)
  List.filled_by(named_floors, at => at + 1) + in_tower.sorted()
}

fn progress_text(attempt: Attempt) -> Str {
  match attempt.best {
    :flawless => "Flawless"
    :solved => "Solved"
    :unsolved if attempt == Attempt(attempt.number) => "New"
    :unsolved => "Begun"
  }
}
