import test_tabs { css, open_blank_tab, open_tab }
import ./playing { charges, lay, marks_on, of_person, tile }

with test_tabs

test "Guided crosses off just the materials that a list can't be completed with" {
  tab = open_tab("/")
  expect tab.count(css(".ruled-out")) == 0
  tab.click("Guided")
  expect tab.texts(css(".material small"))
    == ["adds one charge", "not for Mia", "not for Mia and Otto"]
  expect tab.count(of_person("Mia", ".ruled-out")) == 4
  expect tab.count(of_person("Otto", ".ruled-out")) == 1
  expect tab.count(of_person("Otto", ".selected .metal.ruled-out")) == 1

  // A square is a closed path, and a cross isn't.
  expect tab.count(of_person("Otto", ".option[d$='z']:not(.ruled-out)")) == 5
}

test "a cross goes away with the tile that led to it" {
  tab = open_tab("/")
  tab.click("Guided")
  lay(tab, "B2", "Carpet")
  tab.click(tile("B3"))
  expect tab.count(of_person("Otto", ".selected .carpet.ruled-out")) == 1
  tab.click("Undo")
  expect tab.count(of_person("Otto", ".selected .ruled-out")) == 0
}

test "Expert charts every charge that the flooring allows, and is remembered" {
  tab = open_tab("/")
  tab.click("Expert")
  tab.reload()
  expect tab.attribute("Expert", "aria-pressed") == "true"
  expect charges(tab, "Mia") == "1, 0 or 1 or 2, 0 or 1 or 2 or 3, 1 or 2 or 3 or 4"
}

test "the level, the win and the mark that the last release saved are all there (case 7)" {
  text = `
    {"attempts":[{"number":1,
    "laid":["wood","carpet","carpet","wood","carpet","carpet","metal","carpet","carpet","wood",
    "carpet","wood"],
    "marks":{"struck":[]},"shocks":0,"hints":0,"best":"flawless","restarts":0},
    {"number":2,
    "laid":["metal","wood","carpet",null,"carpet","metal",null,null,"wood","carpet",null,null,
    "metal",null,null,"carpet"],
    "marks":{"struck":[{"tile":13,"material":"metal"}]},
    "shocks":0,"hints":0,"best":"unsolved","restarts":0}]}
    `
  tab = open_tab("/")
  tab.store(:local, "assistance", `"guided"`)
  tab.store(:unsent, "floors", text)
  tab.visit("/")
  expect tab.attribute("Guided", "aria-pressed") == "true" and marks_on(tab, "B4") == "M"
  tab.visit("/?floor=1")
  expect tab.is_visible("Flawless: no shocks and no hints.")
}

test "an earlier release's level is copied to safety at once, but never over a later choice" {
  tab = open_blank_tab()
  tab.store(:local, "assistance", `"guided"`)
  tab.visit("/")
  expect tab.stored(:unsent, "assistance") == `"guided"`
  choice = each("Classic", "Expert")
  tab.click(choice)
  tab.reload()
  expect tab.attribute(choice, "aria-pressed") == "true"
}
