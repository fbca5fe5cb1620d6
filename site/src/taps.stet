// Drops the taps and clicks that were meant for the screen before this one.
//
// Stet does so for half a second, but a slow phone can take longer to get to a tap. So this goes by
// when each was made.
import browser

// Times are in milliseconds, on the clock of `Window.next_frame`, and places are in pixels.
data Tap { made_at: F64, x: F64, y: F64 }

const double_tap_time = 500.0
const double_tap_reach = 100.0

var latest: Tap? = none
var last_on_old_screen: Tap? = none
var drawn_at: F64? = none

// Call this as a finger or a mouse's button goes down.
pub fn note(made_at: F64, x: F64, y: F64) { @latest = Tap { made_at, x, y } }

pub action begin_screen() {
  restart if running

  @last_on_old_screen = @latest
  @drawn_at = none

  // The first frame is drawn by the time that the second begins.
  _ = await Window.next_frame()
  @drawn_at = await Window.next_frame()
}

pub fn guard(screen: HTMLElement) {
  // A press that isn't noted, as in How to play, mustn't be taken for the one before it.
  screen.on_pointerdown(_ => @latest = none, capture: true)
  screen.on_click(click => drop_if_stray(click), capture: true)
}

fn drop_if_stray(click: browser.PointerEvent) {
  is_from_key = click.detail == 0
  if not is_from_key and @latest is some(tap) and is_stray(tap) {
    click.stop_propagation()
    click.prevent_default()
  }
}

fn is_stray(tap: Tap) -> Bool {
  drawn = @drawn_at else return true
  tap.made_at < drawn or (@last_on_old_screen is some(first) and tap.is_second_half_of(first))
}

fn Tap.is_second_half_of(self, first: Tap) -> Bool {
  0.0 < @made_at - first.made_at <= double_tap_time
    and (@x - first.x).hypot(@y - first.y) <= double_tap_reach
}
