import test_tabs { css, open_tab }
import ./playing { flooring, selected, tile }

with test_tabs

test "the lobby can be solved from the keyboard, which then can't disturb it" {
  tab = open_tab("/")
  for key in ["c", "right", "m", "left", "down", "w"] { tab.press(key) }
  for key in ["m", "backspace", "ctrl+z", "h"] { tab.press(key) }
  expect tab.is_visible("Flawless: no shocks and no hints.")
  tab.press("enter")
  tab.press("c")
  expect tab.is_visible("Floor 2: Mail Room") and flooring(tab, "D1") == "carpet"
}

test "the arrows skip given tiles, wrap round and carry the focus" {
  tab = open_tab("/")
  tab.press("left")
  expect selected(tab) == "B3" and tab.is_focused(tile("B3"))
  tab.press("up")
  tab.press("up")
  expect selected(tab) == "C2"
  tab.press("m")
  expect tab.is_focused(tile("C2"))
}

test "Enter or Space on a person goes to the first gap on their route, and puts their chart first" {
  tab = open_tab("/")
  tab.press_in("Raj felt 1, 2: open", each("enter", "space"))
  expect selected(tab) == "C2" and tab.texts(css(".statement h2")) == ["Raj", "Mia"]
}

test "keys lift, undo and redo" {
  tab = open_tab("/")
  for key in ["c", "backspace", "ctrl+z"] { tab.press(key) }
  expect flooring(tab, "B2") == "carpet"
  tab.press("ctrl+shift+z")
  tab.press("ctrl+c")
  expect flooring(tab, "B2") == "unknown"
}

test "the instructions show a true example, and keys do nothing behind them" {
  tab = open_tab("/")
  tab.click("How to play")
  expect tab.texts(css(".example b")) == ["2", "1"]
  expect tab.texts(css(".example span")) == ["1", "1", "2", "0", "1"]
  tab.press("c")
  tab.press("escape")
  expect flooring(tab, "B2") == "unknown" and tab.count(css("dialog")) == 0
}

test "the instructions explain the pencil and its key, and say that the doorknob may give no spark" {
  tab = open_tab("/")
  tab.click("How to play")
  expect tab.has_text(css("dialog"), "turn on the Pencil (key P)")
  expect tab.has_text(css("dialog"), "The doorknob's spark may be zero.")
}

test "the instructions explain Ink in, and list its key" {
  tab = open_tab("/")
  tab.click("How to play")
  expect tab.has_text(css("dialog"), "Ink in (key I) lays every gap")
  tab.click("Keys")
  at = tab.texts(css("dialog dt")).find("Ink in what your marks have settled")
    else panic("Ink in isn't listed")
  expect tab.texts(css("dialog dd"))[at] == "I"
}
