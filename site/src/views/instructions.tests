import test_tabs { css, open_tab }
import ../playing { flooring }

with test_tabs

test "the instructions show a true example, and keys do nothing behind them" {
  tab = open_tab("/")
  tab.click("How to play")
  expect tab.texts(css(".example b")) == ["2", "1"]
  expect tab.texts(css(".example span")) == ["1", "1", "2", "0", "1"]
  tab.press("c")
  tab.press("escape")
  expect flooring(tab, "B2") == "unknown" and tab.count(css("dialog")) == 0
}

test "the instructions explain the pencil and its key, and say that the doorknob may give no spark" {
  tab = open_tab("/")
  tab.click("How to play")
  expect tab.has_text(css("dialog"), "turn on the Pencil (key P)")
  expect tab.has_text(css("dialog"), "The doorknob's spark may be zero.")
}

test "the instructions explain Ink in, and list its key" {
  tab = open_tab("/")
  tab.click("How to play")
  expect tab.has_text(css("dialog"), "Ink in (key I) lays every gap")
  tab.click("Keys")
  at = tab.texts(css("dialog dt")).find("Ink in what your marks have settled")
    else panic("Ink in isn't listed")
  expect tab.texts(css("dialog dd"))[at] == "I"
}
