import test_tabs { css, open_tab }
import ./playing { flooring, lay, selected, solve_lobby, tally, tile }

with test_tabs

test "a material goes on the selected tile, and can be changed or lifted" {
  tab = open_tab("/")
  expect tab.is_visible("3 tiles to lay") and tab.is_disabled("Lift this tile")
  lay(tab, "C2", "Metal")
  expect flooring(tab, "C2") == "metal" and flooring(tab, "B2") == "unknown"
  expect tab.is_visible("2 tiles to lay") and tab.attribute("Metal", "aria-pressed") == "true"
  expect tab.attribute(css(".cursor"), "transform") == "translate(250 150)"
  tab.click("Wood")
  expect flooring(tab, "C2") == "wood"
  tab.click("Lift this tile")
  expect flooring(tab, "C2") == "unknown"
}

test "a given tile can't be selected or changed" {
  tab = open_tab("/")
  tab.click(tile("A1"))
  expect selected(tab) == "B2"
  tab.click("Carpet")
  expect flooring(tab, "A1") == "wood"
}

test "each person shows whether their list is explained, or has become impossible" {
  tab = open_tab("/")
  lay(tab, "B2", "Wood")
  expect tab.is_visible("Mia felt 2, 1: impossible") and tab.is_visible("Otto felt 2: open")
  lay(tab, "B2", "Carpet")
  lay(tab, "C2", "Metal")
  expect tab.is_visible("Mia felt 2, 1: explained") and tab.is_visible("Raj felt 1, 2: open")
  tab.click("Raj felt 1, 2: open")
  expect selected(tab) == "B3"
}

test "laying the same material twice is one step to undo" {
  tab = open_tab("/")
  tab.double_click("Carpet")
  tab.click("Undo")
  expect flooring(tab, "B2") == "unknown" and tab.is_disabled("Undo")
  tab.click("Redo")
  expect flooring(tab, "B2") == "carpet" and tab.is_disabled("Redo")
}

test "lifting every tile can be undone" {
  tab = open_tab("/")
  lay(tab, "B2", "Carpet")
  lay(tab, "B3", "Wood")
  tab.click("Lift all your tiles")
  expect tab.is_visible("3 tiles to lay") and tab.is_disabled("Lift all your tiles")
  tab.click("Undo")
  expect tab.is_visible("1 tile to lay") and flooring(tab, "B3") == "wood"
}

test "a full floor wins only when every list matches, and then stays as it is" {
  tab = open_tab("/")
  lay(tab, "B2", "Carpet")
  lay(tab, "C2", "Metal")
  lay(tab, "B3", "Metal")
  expect not tab.is_visible("Every spark is explained!")
  tab.click("Wood")
  expect tab.is_visible("Every spark is explained!")
    and tab.is_visible("It took 1 shock and 0 hints.")
  expect tab.is_disabled("Undo") and tab.is_disabled("Lift all your tiles")
  tab.click("Play again")
  expect tab.is_visible("3 tiles to lay")
  solve_lobby(tab)
  expect tab.is_visible("Flawless: no shocks and no hints.")
}

test "a shock is counted once, stays after Undo, and isn't blamed on a right tile" {
  tab = open_tab("/")
  tab.double_click("Wood")
  lay(tab, "C2", "Metal")
  expect tally(tab) == "1 tile to lay · 1 shock"
  tab.click("Undo")
  tab.click("Undo")
  solve_lobby(tab)
  expect tab.is_visible("It took 1 shock and 0 hints.")
}

test "shocks add up, and breaking a list that was explained is one" {
  tab = open_tab("/")
  lay(tab, "B2", "Metal")
  lay(tab, "B2", "Carpet")
  lay(tab, "C2", "Metal")
  expect tab.is_visible("Mia felt 2, 1: explained")
  lay(tab, "B2", "Wood")
  expect tally(tab) == "1 tile to lay · 2 shocks"
}
