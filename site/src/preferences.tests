import test_tabs { css, open_tab }
import ./playing { charges, lay, of_person, tile }

with test_tabs

test "Guided crosses off just the materials that a list can't be completed with" {
  tab = open_tab("/")
  expect tab.count(css(".ruled-out")) == 0
  tab.click("Guided")
  expect tab.texts(css(".material small"))
    == ["adds one charge", "not for Mia", "not for Mia and Otto"]
  expect tab.count(of_person("Mia", ".ruled-out")) == 4
  expect tab.count(of_person("Otto", ".ruled-out")) == 1
  expect tab.count(of_person("Otto", ".selected .metal.ruled-out")) == 1

  // A square is a closed path, and a cross isn't.
  expect tab.count(of_person("Otto", ".option[d$='z']:not(.ruled-out)")) == 5
}

test "a cross goes away with the tile that led to it" {
  tab = open_tab("/")
  tab.click("Guided")
  lay(tab, "B2", "Carpet")
  tab.click(tile("B3"))
  expect tab.count(of_person("Otto", ".selected .carpet.ruled-out")) == 1
  tab.click("Undo")
  expect tab.count(of_person("Otto", ".selected .ruled-out")) == 0
}

test "Expert charts every charge that the flooring allows, and is remembered" {
  tab = open_tab("/")
  tab.click("Expert")
  tab.reload()
  expect tab.attribute("Expert", "aria-pressed") == "true"
  expect charges(tab, "Mia") == "1, 0 or 1 or 2, 0 or 1 or 2 or 3, 1 or 2 or 3 or 4"
}
