// Drops the taps and clicks that were meant for the screen before this one.
//
// Stet does so for half a second, but a slow phone can take longer to get to a tap. So this goes by
// when each was made.
//
// All the wiring is in the two views here. `Screen` goes round a floor's whole page. It can't hear
// a press inside a dialog, so one that leads to a new screen has to be this file's `Dialog`. A tap
// in any other dialog, such as How to play, always counts.
import browser
import widgets/dialog

// Times are in milliseconds, on the clock of `Window.next_frame`, and places are in pixels.
data Tap { made_at: F64, x: F64, y: F64 }

const double_tap_time = 500.0
const double_tap_reach = 100.0

// This is none if the latest press was in a dialog whose taps always count.
var latest: Tap? = none
var last_on_old_screen: Tap? = none
var drawn_at: F64? = none

// A new screen begins when this appears, and whenever `is_solved` changes.
pub view Screen(is_solved: Bool, children: view(), ...div) {
  task begin_screen {
    restart on is_solved

    @last_on_old_screen = @latest
    @drawn_at = none

    // The first frame is drawn by the time that the second begins.
    _ = await Window.next_frame()
    @drawn_at = await Window.next_frame()
  }

  <div
    on.mount={intercept(element)}
    on.pointerdown={note(event.time_stamp, event.client_x, event.client_y)}
    ...
  >
    children()
  </div>
}

pub view Dialog(on.close, children: view(), ...dialog) {
  <dialog.Dialog
    on.close={on.close()}
    on.pointerdown={note(event.time_stamp, event.client_x, event.client_y)}
    ...
  >
    children()
  </dialog.Dialog>
}

fn note(made_at: F64, x: F64, y: F64) { @latest = Tap { made_at, x, y } }

// These listeners capture, so they come before every handler, even in a dialog.
fn intercept(screen: HTMLElement) {
  // Each press ends the one before it, whether or not it's then noted. It can't be noted here,
  // since in a page test only Stet's own event has a time on the frames' clock.
  screen.on_pointerdown(_ => @latest = none, capture: true)
  screen.on_click(click => drop_if_stray(click), capture: true)
}

fn drop_if_stray(click: browser.PointerEvent) {
  is_from_key = click.detail == 0
  if not is_from_key and @latest is some(tap) and is_stray(tap) {
    click.stop_propagation()
    click.prevent_default()
  }
}

fn is_stray(tap: Tap) -> Bool {
  drawn = @drawn_at else return true
  tap.made_at < drawn or (@last_on_old_screen is some(first) and tap.is_second_half_of(first))
}

fn Tap.is_second_half_of(self, first: Tap) -> Bool {
  0.0 < @made_at - first.made_at <= double_tap_time
    and (@x - first.x).hypot(@y - first.y) <= double_tap_reach
}
