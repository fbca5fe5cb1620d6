// Measures the page in Chromium, at the sizes of phones and of larger windows.
import test_tabs { BoundingBox, BrowserTab, css, open_blank_tab, open_tab }
import ./playing { mark, solve_lobby }
import ./rules/building { puzzle_on }
import ./rules/puzzle { gaps }

with test_tabs

fn open_floor(number: Int, width: Int, height: Int, has_touch: Bool = true) -> BrowserTab {
  tab = open_blank_tab()
  if has_touch { tab.add_touch_screen() }
  tab.resize(width, height)
  tab.visit("/?floor={number}")
  tab
}

// The parts come one below another, inside a window of 390 by 780 that hasn't been scrolled.
fn expect_all_in_view(tab: BrowserTab) {
  expect tab.bounding_box(css("h1")).y >= 0.0
  parts = tab.bounding_boxes(css(".plan, .coach, .statement, .materials"))
  expect parts.size == 5
  var top = 0.0
  for box in parts {
    expect box.y >= top and box.x >= 0.0 and box.x + box.width <= 390.0
    top = box.y + box.height
  }

  expect top <= 780.0 and not tab.overflows_horizontally(css(".materials"))
}

test "the largest floor fits a phone and a small laptop, with the materials in reach" {
  tab = open_tab("/?floor=12")
  for (width, height) in [(340, 640), (900, 600), (1366, 660)] {
    tab.resize(width, height)
    expect not tab.overflows_horizontally(css("html"))
    button = tab.bounding_box("Metal")
    expect button.x + button.width <= F64(width) and button.y + button.height <= F64(height)
  }
}

test "the three material buttons are the same height, however their captions wrap" {
  tab = open_tab("/?floor=12")
  tab.click(each("Classic", "Guided"))
  for (width, height) in [(1280, 800), (1440, 900), (900, 600), (390, 780)] {
    tab.resize(width, height)
    buttons = tab.bounding_boxes(css(".material"))
    expect buttons.size == 3
    expect buttons.all(box => box.y == buttons[0].y and box.height == buttons[0].height)
  }
}

test "a phone shows the plan, both charts, the materials and Pencil at every gap of floor 12" {
  set_time_limit(2m)
  tab = open_floor(12, 390, 780, has_touch: each(true, false))

  // Guided has the longest captions, and each gap gets a hint and a refusal together.
  for key in ["p", "h", "h"] { tab.press(key) }
  tab.click("Guided")
  tab.scroll_by(css("html"), 0.0, -780.0)
  for _ in gaps(puzzle_on(12).given) {
    for key in ["right", "c", "w", "m"] { tab.press(key) }
    expect tab.count(css(".hinting .refusal")) == 1
    expect_all_in_view(tab)
  }

  expect tab.count(css(".no-way", text: "No way fits your marks")) == 2
}

test "a phone's names and marks are large enough to read" {
  tab = open_floor(12, 390, 780)
  for material in ["Carpet", "Wood"] { mark(tab, "B4", material) }
  expect_all_in_view(tab)

  // A line of text that's 12 pixels high has letters of about 11.
  names = tab.bounding_boxes(css(".plan .tile > text, .step > text"))
  expect names.size > 31 and names.all(box => box.height >= 12.0)
  marks = tab.bounding_boxes(css(".strike rect"))
  expect marks.size == 8 and marks.all(box => box.height >= 11.0)
}

test "a hint or a refusal comes into view, however short the window and wherever it's scrolled" {
  (width, height) = each((390, 780), (340, 520), (780, 360), (900, 420))
  tab = open_floor(12, width, height)
  for key in ["c", "p"] { tab.press(key) }
  for key in ["w", "h"] {
    for distance in [-2000.0, 2000.0] {
      tab.scroll_by(css("html"), 0.0, distance)
      tab.press(key)
      words = tab.bounding_box(if key == "h" { css(".hinting p") } else { css(".refusal") })
      expect words.y >= 0.0 and words.y + words.height <= F64(height)
      expect not words.overlaps(tab.bounding_box(css(".materials")))
    }
  }
}

// Metal everywhere gives Ink in its longest name, and then breaks every list.
test "Ink in leaves everything in view on a phone, and its name never moves Undo" {
  set_time_limit(2m)
  tab = open_floor(12, 390, 780)
  undo = tab.bounding_box("Undo")
  tab.press("p")
  for _ in gaps(puzzle_on(12).given) {
    for key in ["c", "w", "right"] { tab.press(key) }
  }

  (erase, ink) = (tab.bounding_box("Erase all marks"), tab.bounding_box("Ink in 31 tiles"))
  expect tab.bounding_box("Undo") == undo and not tab.overflows_horizontally(css("html"))
  expect ink.x >= erase.x + erase.width
    and erase.y <= ink.y + ink.height / 2.0 <= erase.y + erase.height
  expect_all_in_view(tab)
  tab.click("Ink in 31 tiles")
  tab.scroll_by(css("html"), 0.0, -780.0)
  expect tab.count(css(".shocked")) == 1
  expect_all_in_view(tab)

  // The keys still work, though the button that had the focus is now disabled.
  tab.press("ctrl+z")
  expect not tab.is_disabled("Ink in 31 tiles")
}

fn is_inside(part: BoundingBox, whole: BoundingBox) -> Bool {
  whole.x <= part.x
    and part.x + part.width <= whole.x + whole.width
    and whole.y <= part.y
    and part.y + part.height <= whole.y + whole.height
}

test "at 320 wide, the page doesn't scroll sideways, and the buttons are in their panel" {
  tab = open_floor(each(1, 12), 320, 640)
  expect not tab.overflows_horizontally(css("html"))
  for button in ["Carpet", "Wood", "Metal", "Pencil", "Lift this tile"] {
    expect is_inside(tab.bounding_box(button), tab.bounding_box(css(".materials")))
  }
}

fn expect_nothing_sticks_out(tab: BrowserTab) {
  parts = [
    "html", ".office > header", "button", "dialog", "ol", ".coach", ".statement", ".materials",
    ".tools",
  ]
  for width in [320, 336, 352, 360, 375, 390] {
    tab.resize(width, 640)
    spilling =
      parts.filter(part => tab.count(css(part)) > 0 and tab.overflows_horizontally(css(part)))
    expect (width, spilling) == (width, [])
  }
}

test "on any phone, every panel, button and dialog has room for what's in it" {
  set_time_limit(2m)
  screen = each("play", "lift", "instructions", "win")
  tab = open_floor(if screen == "win" { 1 } else { 12 }, 320, 640)
  match screen {
    "play" => {
      tab.click("Guided")
      for key in ["p", "c", "w", "m", "h", "h"] { tab.press(key) }
    }
    "lift" => tab.click("Floor 12: Penthouse")
    "instructions" => tab.click("How to play")
    else => solve_lobby(tab)
  }

  expect_nothing_sticks_out(tab)
}
