// Sparks at the Doorknob: work out an office's flooring from the shocks that people got.
import browser
import router
import widgets/shortcuts
import widgets/tooltips
import ./game { game }
import ./keyboard
import ./rules/building { FloorNumber }
import ./saves
import ./taps
import ./views/chart { Statement }
import ./views/coach { Coach }
import ./views/masthead { Masthead }
import ./views/palette { Palette }
import ./views/plan { Plan }
import ./views/tools { Tools }
import ./views/victory { Victory }

view Page() {
  if saves.are_loaded {
    <Building/>
  } else {
    <p class="loading" role="status">"Loading your games…"</p>
  }
}

view Building() {
  // This is read once, so that playing in another tab doesn't move this one to a different floor.
  var home = saves.last_played
  live number = floor_in(router.query("floor")) else @home

  <Office number={@number} key={@number}/>
}

fn floor_in(query: Text?) -> FloorNumber? { FloorNumber.of(try (try query).to_int()) }

view Office(number: FloorNumber) {
  live play = game(number)
  var listener = shortcuts.Listener()

  fn press(key: KeyEvent) {
    if @listener.press(key, keyboard.commands) is some(order) { keyboard.carry_out(order, @play) }
  }

  <taps.Screen is_solved={@play.is_solved} class="office" on.keydown={press(event)}>
    <Masthead number={number}/>
    <main>
      <div class="screenful">
        <div class="room"><Plan play={@play}/></div>
        <div class="desk">
          if @play.is_solved { <Victory play={@play}/> } else { <Coach play={@play}/> }
          for person in @play.selection.people { <Statement play={@play} person={person}/> }
          <Palette play={@play}/>
        </div>
      </div>
      <Tools play={@play}/>
    </main>
    <tooltips.Tooltips/>
  </taps.Screen>
}
