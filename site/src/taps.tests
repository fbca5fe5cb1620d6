import test_tabs { BrowserTab, css, open_blank_tab, open_tab, wait }
import ./playing { lay, solve_lobby, tile }

with test_tabs

// On a phone, the next floor's materials come where the way up was.
fn open_won_lobby() -> BrowserTab {
  tab = open_tab("/")
  tab.resize(390, 780)
  solve_lobby(tab)
  wait(1s)
  tab
}

test "a double click on the last tile doesn't leave the floor or start it again" {
  tab = open_tab("/")

  // On a phone, the buttons that do those appear over the materials.
  tab.resize(375, 740)
  lay(tab, "B2", "Carpet")
  lay(tab, "B3", "Wood")
  tab.click(tile("C2"))
  tab.double_click("Metal")
  expect tab.is_visible("Every spark is explained!")
}

test "a double tap on an Ink in that wins doesn't leave the floor or start it again" {
  tab = open_blank_tab()
  tab.resize(390, 780)
  tab.visit("/")
  for key in ["c", "right", "m", "right", "p", "c", "m"] { tab.press(key) }
  tab.double_click("Ink in 1 tile")
  expect tab.is_visible("Floor 1: Lobby") and tab.is_visible("Every spark is explained!")
}

test "a tap in the same place counts once half a second has passed" {
  tab = open_won_lobby()
  tab.tap("Up to floor 2")
  wait(510ms)
  tab.tap("Wood")
  expect tab.is_visible("6 tiles to lay")
}

test "a tap somewhere else counts as soon as the floor is drawn" {
  tab = open_won_lobby()
  _ = tab.bounding_box("Up to floor 2")  // Places need a real browser.
  tab.tap("Up to floor 2")
  wait(100ms)
  tab.tap("Hint")
  expect tab.count(css(".hinting")) == 1
}

test "a tap on an old screen doesn't hold up a key, or a click in a dialog" {
  tab = open_won_lobby()
  tab.press("enter")
  expect tab.is_visible("Floor 2: Mail Room")
  tab.press_in(each("How to play", "Floor 2: Mail Room"), "enter")
  expect tab.count(css("dialog")) == 1
  tab.click("Close")
  expect tab.count(css("dialog")) == 0
}
