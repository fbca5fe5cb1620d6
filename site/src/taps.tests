import test_tabs { BrowserTab, css, open_tab, wait }
import ./playing { solve_lobby }

with test_tabs

// On a phone, the next floor's materials come where the way up was.
fn open_won_lobby() -> BrowserTab {
  tab = open_tab("/")
  tab.resize(390, 780)
  solve_lobby(tab)
  wait(1s)
  tab
}

test "a tap in the same place counts once half a second has passed" {
  tab = open_won_lobby()
  tab.tap("Up to floor 2")
  wait(510ms)
  tab.tap("Wood")
  expect tab.is_visible("6 tiles to lay")
}

test "a tap somewhere else counts as soon as the floor is drawn" {
  tab = open_won_lobby()
  _ = tab.bounding_box("Up to floor 2")  // Places need a real browser.
  tab.tap("Up to floor 2")
  wait(100ms)
  tab.tap("Hint")
  expect tab.count(css(".hinting")) == 1
}

test "a tap on an old screen doesn't hold up a key, or a click in a dialog" {
  tab = open_won_lobby()
  tab.press("enter")
  expect tab.is_visible("Floor 2: Mail Room")
  tab.press_in(each("How to play", "Floor 2: Mail Room"), "enter")
  expect tab.count(css("dialog")) == 1
  tab.click("Close")
  expect tab.count(css("dialog")) == 0
}
