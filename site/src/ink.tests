import test_tabs { BrowserTab, css, open_tab }
import ./playing {
  charges, coach, flooring, is_pencil_on, lay, mark, marks_on, of_person, saved_text, selected,
  tally, tile, while_frozen,
}
import ./rules/charge { Material }

with test_tabs

// Strikes the other two materials off a gap.
fn settle(tab: BrowserTab, name: Str, left: Material) {
  for material in Material.all {
    if material != left { mark(tab, name, material.label) }
  }
}

test "Ink in is offered only while a gap has two materials struck" {
  tab = open_tab("/?floor=2")
  tab.press("i")
  expect tab.is_disabled("Ink in") and tab.is_disabled("Undo") and saved_text(tab) is none
  mark(tab, "B4", "Metal")
  expect tab.is_disabled("Ink in")
  mark(tab, "B4", "Wood")
  expect not tab.is_disabled("Ink in 1 tile")
  mark(tab, "B4", "Wood")
  expect tab.is_disabled("Ink in")
}

test "one press lays just the settled gaps, and is undone, redone and saved" {
  tab = open_tab("/?floor=2")
  settle(tab, "B4", :carpet)
  settle(tab, "C3", :wood)
  mark(tab, "D2", "Metal")
  tab.click("Ink in 2 tiles")
  expect flooring(tab, "B4") == "carpet" and flooring(tab, "C3") == "wood"
  expect tally(tab) == "5 tiles to lay" and tab.count(css(".plan .strike")) == 1
  expect selected(tab) == "D2" and flooring(tab, "D2") == "unknown" and marks_on(tab, "D2") == "M"
  expect is_pencil_on(tab)
  tab.click(tile("D3"))
  expect charges(tab, "Mia") == "0, 1, 2, 2, 3" and flooring(tab, "D3") == "unknown"
  expect tab.is_disabled("Ink in")

  tab.click("Undo")
  expect tally(tab) == "7 tiles to lay"
  expect ["B4", "C3", "D2"].map(name => marks_on(tab, name)) == ["WM", "CM", "M"]
  tab.click("Redo")
  expect flooring(tab, "B4") == "carpet" and flooring(tab, "C3") == "wood"
  tab.reload()
  expect flooring(tab, "B4") == "carpet" and flooring(tab, "C3") == "wood"
  tab.click(tile("B4"))
  tab.click("Lift this tile")
  expect marks_on(tab, "B4") == "WM" and not tab.is_disabled("Ink in 1 tile")
}

test "the key inks in at any level of help, which sets people walking and can win" {
  tab = open_tab("/")
  tab.click(each("Guided", "Classic", "Expert"))
  settle(tab, "B2", :carpet)
  settle(tab, "C2", :metal)
  tab.click("Pencil")
  tab.press("i")
  expect flooring(tab, "B2") == "carpet" and flooring(tab, "C2") == "metal"
  expect tab.texts(of_person("Mia", ".standing")) == ["Explained"] and not is_pencil_on(tab)
  expect tab.count(css(".plan .walk")) == 1
  settle(tab, "B3", :wood)
  tab.press("i")
  expect tab.is_visible("Flawless: no shocks and no hints.")
  won = saved_text(tab)
  for key in ["i", "ctrl+z"] { tab.press(key) }
  expect tab.is_disabled("Ink in") and saved_text(tab) == won
}

test "Guided's crosses settle nothing" {
  tab = open_tab("/")
  tab.click("Guided")
  expect tab.texts(css(".material.ruled-out b")) == ["Wood", "Metal"] and tab.is_disabled("Ink in")
  mark(tab, "B2", "Wood")
  expect tab.is_disabled("Ink in")
}

test "inking in ends a hint, and isn't one" {
  tab = open_tab("/?floor=2")
  settle(tab, "B4", :carpet)
  tab.click("Hint")
  expect selected(tab) == "B4" and coach(tab).ends_with("settle B4.")
  tab.click("Ink in 1 tile")
  expect flooring(tab, "B4") == "carpet" and tab.count(css(".hinting")) == 0
  tab.click("Pencil")
  for name in ["D1", "C2", "D3"] { lay(tab, name, "Carpet") }
  for name in ["D2", "C3"] { lay(tab, name, "Wood") }
  lay(tab, "C4", "Metal")
  expect tab.is_visible("It took 0 shocks and 1 hint.")
}

test "one tab inks in what another has marked" {
  (first, second) = (open_tab("/?floor=2"), open_tab("/?floor=2"))
  for name in ["D1", "C2"] { settle(first, name, :carpet) }
  second.click("Ink in 2 tiles")
  for tab in [first, second] {
    expect flooring(tab, "D1") == "carpet" and flooring(tab, "C2") == "carpet"
  }
}

test "a tab that has missed a mark catches up, and inks nothing" {
  tab = open_tab("/")
  settle(tab, "B2", :wood)
  while_frozen(tab, other => mark(other, "B2", "Carpet"))
  newest = saved_text(tab)
  tab.click("Ink in 1 tile")
  expect saved_text(tab) == newest and tally(tab) == "3 tiles to lay" and tab.is_disabled("Ink in")
}

test "a laid tile stays as it is, whatever its hidden marks leave" {
  tab = open_tab("/")
  settle(tab, "B2", :wood)
  settle(tab, "C2", :metal)
  tab.click("Pencil")
  lay(tab, "B2", "Carpet")
  tab.click("Ink in 1 tile")
  expect flooring(tab, "B2") == "carpet" and tally(tab) == "1 tile to lay"
  tab.click("Undo")
  expect flooring(tab, "B2") == "carpet" and flooring(tab, "C2") == "unknown"
}

test "each inked tile that breaks a list is a shock, which Undo leaves and Redo doesn't repeat" {
  tab = open_tab("/")
  settle(tab, "B2", :wood)
  settle(tab, "C2", :carpet)
  tab.click("Ink in 2 tiles")
  expect tally(tab) == "1 tile to lay · 2 shocks" and coach(tab).starts_with("Ouch!")
  tab.click("Undo")
  expect tally(tab) == "3 tiles to lay · 2 shocks"
  tab.click("Redo")
  expect tally(tab) == "1 tile to lay · 2 shocks"
}

test "two inked tiles that break a list only together are a shock" {
  tab = open_tab("/?floor=2")
  for name in ["D2", "C3"] {
    lay(tab, name, "Carpet")
    tab.click("Undo")
  }

  expect tally(tab) == "7 tiles to lay"
  for name in ["D2", "C3"] { settle(tab, name, :carpet) }
  tab.click("Ink in 2 tiles")
  expect tally(tab) == "5 tiles to lay · 1 shock"
}
