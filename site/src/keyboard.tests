import test_tabs { css, open_tab }
import ./playing { flooring, selected, tile }

with test_tabs

test "the example in README.md wins the lobby" {
  tab = open_tab("/?floor=1")
  for (key, name) in [("c", "B2"), ("right", "C2"), ("m", "C2"), ("right", "B3"), ("w", "B3")] {
    tab.press(key)
    expect selected(tab) == name
  }

  expect tab.is_visible("Every spark is explained!")
  expect tab.is_visible("Flawless: no shocks and no hints.")
  tab.press("enter")
  expect tab.is_visible("Floor 2: Mail Room")
}

test "the lobby can be solved from the keyboard, which then can't disturb it" {
  tab = open_tab("/")
  for key in ["c", "right", "m", "left", "down", "w"] { tab.press(key) }
  for key in ["m", "backspace", "ctrl+z", "h"] { tab.press(key) }
  expect tab.is_visible("Flawless: no shocks and no hints.")
  tab.press("enter")
  tab.press("c")
  expect tab.is_visible("Floor 2: Mail Room") and flooring(tab, "D1") == "carpet"
}

test "the arrows skip given tiles, wrap round and carry the focus" {
  tab = open_tab("/")
  tab.press("left")
  expect selected(tab) == "B3" and tab.is_focused(tile("B3"))
  tab.press("up")
  tab.press("up")
  expect selected(tab) == "C2"
  tab.press("m")
  expect tab.is_focused(tile("C2"))
}

test "Enter or Space on a person goes to the first gap on their route, and puts their chart first" {
  tab = open_tab("/")
  tab.press_in("Raj felt 1, 2: open", each("enter", "space"))
  expect selected(tab) == "C2" and tab.texts(css(".statement h2")) == ["Raj", "Mia"]
}

test "keys lift, undo and redo" {
  tab = open_tab("/")
  for key in ["c", "backspace", "ctrl+z"] { tab.press(key) }
  expect flooring(tab, "B2") == "carpet"
  tab.press("ctrl+shift+z")
  tab.press("ctrl+c")
  expect flooring(tab, "B2") == "unknown"
}
