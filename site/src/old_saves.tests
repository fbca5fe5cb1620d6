// What earlier releases saved still opens. Their saves are written out here, so that these tests
// don't follow a change in today's format.
import test_tabs { css, open_blank_tab, open_tab }
import ./playing { flooring, lay, mark, marks_on, progress_in_lift, tally }

with test_tabs

test "a game that the first release saved goes on where it was" {
  tab = open_tab("/")
  text = `
    {"attempts":[{"number":1,"shocks":3,"hints":2,"best":"flawless",
    "laid":["wood","carpet","carpet","wood","carpet","carpet","metal","carpet","carpet",null,
    "carpet","wood"]}]}
    `
  tab.store(:local, "floors", text)
  tab.reload()
  lay(tab, "B3", "Wood")
  expect tab.is_visible("It took 3 shocks and 2 hints.")
  tab.click("Floor 1: Lobby")
  expect progress_in_lift(tab)[0] == "Flawless"
}

test "the first move takes along what an earlier release's tab has only just saved" {
  tab = open_tab("/")
  tab.store(:local, "floors", `{"attempts":[{"number":2,"best":"flawless"}]}`)
  tab.click("Carpet")
  tab.reload()
  tab.click("Floor 1: Lobby")
  expect progress_in_lift(tab)[..2] == ["Begun", "Flawless"]
}

test "a game from before the pencil opens as it was, and two tabs share its marks" {
  first = open_tab("/")
  text = `
    {"attempts":[{"number":1,
    "laid":["wood","carpet","carpet","wood","carpet","carpet",null,"carpet","carpet",null,
    "carpet","wood"],
    "shocks":1,"hints":0,"best":"solved","restarts":1}]}
    `
  first.store(:unsent, "floors", text)
  first.reload()
  second = open_tab("/")
  expect flooring(first, "B2") == "carpet" and first.count(css(".strike")) == 0
  expect tally(first) == "2 tiles to lay · 1 shock"
  mark(first, "B3", "Metal")
  expect marks_on(second, "B3") == "M"
  lay(second, "C2", "Metal")
  for tab in [first, second] {
    expect marks_on(tab, "B3") == "M" and flooring(tab, "C2") == "metal"
  }

  first.click("Floor 1: Lobby")
  expect progress_in_lift(first)[0] == "Solved"
}

test "the level, the win and the mark that an earlier release saved are all there" {
  text = `
    {"attempts":[{"number":1,
    "laid":["wood","carpet","carpet","wood","carpet","carpet","metal","carpet","carpet","wood",
    "carpet","wood"],
    "marks":{"struck":[]},"shocks":0,"hints":0,"best":"flawless","restarts":0},
    {"number":2,
    "laid":["metal","wood","carpet",null,"carpet","metal",null,null,"wood","carpet",null,null,
    "metal",null,null,"carpet"],
    "marks":{"struck":[{"tile":13,"material":"metal"}]},
    "shocks":0,"hints":0,"best":"unsolved","restarts":0}]}
    `
  tab = open_tab("/")
  tab.store(:local, "assistance", `"guided"`)
  tab.store(:unsent, "floors", text)
  tab.visit("/")
  expect tab.attribute("Guided", "aria-pressed") == "true" and marks_on(tab, "B4") == "M"
  tab.visit("/?floor=1")
  expect tab.is_visible("Flawless: no shocks and no hints.")
}

test "an earlier release's level is copied to safety at once, but never over a later choice" {
  tab = open_blank_tab()
  tab.store(:local, "assistance", `"guided"`)
  tab.visit("/")
  expect tab.stored(:unsent, "assistance") == `"guided"`
  choice = each("Classic", "Expert")
  tab.click(choice)
  tab.reload()
  expect tab.attribute(choice, "aria-pressed") == "true"
}
