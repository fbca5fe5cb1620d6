import test_tabs { BoundingBox, BrowserTab, css, open_blank_tab }
import ./playing { mark, solve_lobby }
import ./rules/building { puzzle_on }
import ./rules/puzzle { gaps }

with test_tabs

fn open_penthouse(width: Int, height: Int, has_touch: Bool = true) -> BrowserTab {
  tab = open_blank_tab()
  if has_touch { tab.add_touch_screen() }
  tab.resize(width, height)
  tab.visit("/?floor=12")
  tab
}

// The parts come one below another, inside a window of 390 by 780 that hasn't been scrolled.
fn expect_all_in_view(tab: BrowserTab) {
  expect tab.bounding_box(css("h1")).y >= 0.0
  parts = tab.bounding_boxes(css(".plan, .coach, .statement, .materials"))
  expect parts.size == 5
  var top = 0.0
  for box in parts {
    expect box.y >= top and box.x >= 0.0 and box.x + box.width <= 390.0
    top = box.y + box.height
  }

  expect top <= 780.0 and not tab.overflows_horizontally(css(".materials"))
}

test "a phone shows the plan, both charts, the materials and Pencil at every gap of floor 12" {
  set_time_limit(2m)
  tab = open_penthouse(390, 780, has_touch: each(true, false))

  // Guided has the longest captions, and each gap gets a hint and a refusal together.
  for key in ["p", "h", "h"] { tab.press(key) }
  tab.click("Guided")
  tab.scroll_by(css("html"), 0.0, -780.0)
  for _ in gaps(puzzle_on(12).given) {
    for key in ["right", "c", "w", "m"] { tab.press(key) }
    expect tab.count(css(".hinting .refusal")) == 1
    expect_all_in_view(tab)
  }

  expect tab.count(css(".no-way", text: "No way fits your marks")) == 2
}

test "a phone's names and marks are large enough to read" {
  tab = open_penthouse(390, 780)
  for material in ["Carpet", "Wood"] { mark(tab, "B4", material) }
  expect_all_in_view(tab)

  // A line of text that's 12 pixels high has letters of about 11.
  names = tab.bounding_boxes(css(".plan .tile > text, .step > text"))
  expect names.size > 31 and names.all(box => box.height >= 12.0)
  marks = tab.bounding_boxes(css(".strike rect"))
  expect marks.size == 8 and marks.all(box => box.height >= 11.0)
}

test "a hint or a refusal comes into view, however short the window and wherever it's scrolled" {
  (width, height) = each((390, 780), (340, 520), (780, 360), (900, 420))
  tab = open_penthouse(width, height)
  for key in ["c", "p"] { tab.press(key) }
  for key in ["w", "h"] {
    for distance in [-2000.0, 2000.0] {
      tab.scroll_by(css("html"), 0.0, distance)
      tab.press(key)
      words = tab.bounding_box(if key == "h" { css(".hinting p") } else { css(".refusal") })
      expect words.y >= 0.0 and words.y + words.height <= F64(height)
      expect not words.overlaps(tab.bounding_box(css(".materials")))
    }
  }
}

// Metal everywhere gives Ink in its longest name, and then breaks every list.
test "Ink in leaves everything in view on a phone, and its name never moves Undo" {
  set_time_limit(2m)
  tab = open_penthouse(390, 780)
  undo = tab.bounding_box("Undo")
  tab.press("p")
  for _ in gaps(puzzle_on(12).given) {
    for key in ["c", "w", "right"] { tab.press(key) }
  }

  (erase, ink) = (tab.bounding_box("Erase all marks"), tab.bounding_box("Ink in 31 tiles"))
  expect tab.bounding_box("Undo") == undo and not tab.overflows_horizontally(css("html"))
  expect ink.x >= erase.x + erase.width
    and erase.y <= ink.y + ink.height / 2.0 <= erase.y + erase.height
  expect_all_in_view(tab)
  tab.click("Ink in 31 tiles")
  tab.scroll_by(css("html"), 0.0, -780.0)
  expect tab.count(css(".shocked")) == 1
  expect_all_in_view(tab)

  // The keys still work, though the button that had the focus is now disabled.
  tab.press("ctrl+z")
  expect not tab.is_disabled("Ink in 31 tiles")
}

test "a double tap on an Ink in that wins doesn't leave the floor or start it again" {
  tab = open_blank_tab()
  tab.resize(390, 780)
  tab.visit("/")
  for key in ["c", "right", "m", "right", "p", "c", "m"] { tab.press(key) }
  tab.double_click("Ink in 1 tile")
  expect tab.is_visible("Floor 1: Lobby") and tab.is_visible("Every spark is explained!")
}

fn is_inside(part: BoundingBox, whole: BoundingBox) -> Bool {
  whole.x <= part.x
    and part.x + part.width <= whole.x + whole.width
    and whole.y <= part.y
    and part.y + part.height <= whole.y + whole.height
}

test "at 320 wide, the page doesn't scroll sideways, and the buttons are in their panel (case 8)" {
  tab = open_penthouse(320, 640)
  tab.visit(each("/?floor=1", "/?floor=12"))
  expect not tab.overflows_horizontally(css("html"))
  for button in ["Carpet", "Wood", "Metal", "Pencil", "Lift this tile"] {
    expect is_inside(tab.bounding_box(button), tab.bounding_box(css(".materials")))
  }
}

fn expect_nothing_sticks_out(tab: BrowserTab) {
  parts = [
    "html", ".office > header", "button", "dialog", "ol", ".coach", ".statement", ".materials",
    ".tools",
  ]
  for width in [320, 336, 352, 360, 375, 390] {
    tab.resize(width, 640)
    spilling =
      parts.filter(part => tab.count(css(part)) > 0 and tab.overflows_horizontally(css(part)))
    expect (width, spilling) == (width, [])
  }
}

test "on any phone, every panel, button and dialog has room for what's in it" {
  set_time_limit(2m)
  tab = open_penthouse(320, 640)
  match each("play", "lift", "instructions", "win") {
    "play" => {
      tab.click("Guided")
      for key in ["p", "c", "w", "m", "h", "h"] { tab.press(key) }
    }
    "lift" => tab.click("Floor 12: Penthouse")
    "instructions" => tab.click("How to play")
    else => {
      tab.visit("/?floor=1")
      solve_lobby(tab)
    }
  }

  expect_nothing_sticks_out(tab)
}
