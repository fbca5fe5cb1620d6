import test_tabs { becomes_true, css, open_blank_tab, open_tab, wait }
import ./playing { lay, solve_lobby, tile }

with test_tabs

test "finishing a route sends its person along it, sparking where they should" {
  tab = open_tab("/")
  lay(tab, "B2", "Carpet")
  expect tab.count(css(".walk")) == 0
  lay(tab, "C2", "Metal")
  wait(1s)
  expect tab.texts(css(".face")) == ["2"] and tab.count(css(".walk .spark")) == 0
  wait(1.5s)
  expect tab.texts(css(".walk [transform='translate(250 150)'] .spark")) == ["2"]
  expect tab.texts(css(".walk [transform='translate(450 150)'] .spark")) == ["1"]
  wait(2s)
  expect tab.count(css(".walk")) == 0
}

test "a walk stops before a gap, and asking twice makes one walker" {
  tab = open_tab("/")
  tab.double_click("Walk Mia's route")
  wait(1.5s)
  expect tab.texts(css(".face")) == ["1"]
  expect tab.attribute(css(".face"), "transform") == "translate(50 150)"
}

test "a walk is called off when its floor changes, and Undo doesn't bring it back" {
  tab = open_tab("/")
  tab.click("Walk Otto's route")
  tab.click("Carpet")
  expect tab.count(css(".walk")) == 0
  tab.click("Undo")
  expect tab.count(css(".walk")) == 0
}

test "everyone walks after a win, but nobody follows the player upstairs" {
  tab = open_tab("/")
  solve_lobby(tab)
  wait(3.2s)
  expect tab.texts(css(".walk .spark")) == ["2", "1", "2", "1", "2"]
  tab.click("Up to floor 2")
  expect tab.count(css(".walk")) == 0
}

test "another tab's Undo doesn't bring back a walk that it called off" {
  (first, second) = (open_tab("/"), open_tab("/"))
  first.click("Walk Otto's route")
  second.click("Carpet")
  wait(1m)
  second.click("Undo")
  expect first.count(css(".walk")) == 0
}

test "whichever tab changes a route and changes it back, only the other walks go on" {
  tabs = [open_tab("/"), open_tab("/")]
  tabs[0].click("Walk Otto's route")
  tabs[0].click("Walk Mia's route")
  for tab in tabs { tab.press("left") }

  // Otto crosses the selected tile, and Mia doesn't.
  for key in ["w", "backspace"] {
    tabs[each(0, 1)].press(key)
    expect tabs[0].count(css(".walk")) == 1
  }
}

test "with reduced motion, nobody walks unless they're asked to" {
  tab = open_blank_tab()
  tab.set_reduced_motion(true)
  tab.visit("/")
  lay(tab, "B2", "Carpet")
  lay(tab, "C2", "Metal")
  expect tab.count(css(".walk")) == 0
  tab.click("Walk Mia's route")
  expect tab.count(css(".walk")) == 1
  expect becomes_true(10s, () => tab.count(css(".walk")) == 0)
  lay(tab, "B3", "Wood")
  expect tab.is_visible("Every spark is explained!") and tab.count(css(".walk")) == 0
}

test "a route that starts on a gap can't be walked until that's laid" {
  tab = open_tab("/?floor=12")
  tab.click(tile("E1"))
  expect tab.is_disabled("Walk Mia's route")
  tab.click("Carpet")
  expect tab.is_enabled("Walk Mia's route")
}
