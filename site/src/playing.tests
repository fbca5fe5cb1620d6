// Steps and questions that the page tests share.
import json
import test_tabs { BrowserTab, css, open_tab }
import ./rules/attempt { Attempt }
import ./rules/saved { Saved }

pub fn tile(name: Str) -> Text { css(".plan .tile[aria-label^='{name},']") }

pub fn lay(tab: BrowserTab, name: Str, material: Str) {
  tab.click(tile(name))
  tab.click(material)
}

// Strikes a material off a tile, or restores it, and leaves Pencil on.
pub fn mark(tab: BrowserTab, name: Str, material: Str) {
  if not is_pencil_on(tab) { tab.click("Pencil") }
  tab.click(tile(name))
  tab.click(material)
}

pub fn is_pencil_on(tab: BrowserTab) -> Bool { tab.attribute("Pencil", "aria-checked") == "true" }

// The initials of the marks that the plan draws on a tile.
pub fn marks_on(tab: BrowserTab, name: Str) -> Text {
  tab.texts(css(".plan .tile[aria-label^='{name},'] .strike")).join("")
}

pub fn coach(tab: BrowserTab) -> Text { tab.texts(css(".coach p"))[0] }

// The tiles left to lay, and any shocks, as in "2 tiles to lay · 1 shock".
pub fn tally(tab: BrowserTab) -> Text {
  [only] = tab.texts(css(".tally")) else panic("the page should have one tally")
  only
}

// What the open lift says of each floor that it lists, such as "Begun".
pub fn progress_in_lift(tab: BrowserTab) -> List<Text> { tab.texts(css(".stop small")) }

// What the plan draws on a tile.
pub fn flooring(tab: BrowserTab, name: Str) -> Text? {
  tab.attribute(css(".plan .tile[aria-label^='{name},'] .flooring"), "data-material")
}

pub fn selected(tab: BrowserTab) -> Text {
  tab.texts(css(".plan .tile[aria-current] > text")).join(" ")
}

// A part of one person's statement.
pub fn of_person(name: Str, selector: Str) -> Text {
  css("section[aria-label^='{name}'] {selector}")
}

// The possible charges that a person's chart gives, in words.
pub fn charges(tab: BrowserTab, name: Str) -> Text {
  label = tab.attribute(of_person(name, ".chart"), "aria-label") else ""
  label.replace("Possible charge after each step: ", "")
}

pub fn solve_lobby(tab: BrowserTab) {
  lay(tab, "B2", "Carpet")
  lay(tab, "C2", "Metal")
  lay(tab, "B3", "Wood")
}

pub fn saved_text(tab: BrowserTab) -> Text? { tab.stored(:unsent, "floors") }

pub fn saved_games(tab: BrowserTab) -> List<Attempt> {
  json.decode<Saved>(saved_text(tab) else panic("nothing is saved")).attempts
}

// A save that holds these games. Each is JSON text, so that it can be damaged or leave fields out.
pub fn save_of(games: [Text]) -> Text { "\{\"attempts\":[{games.join(",")}]}" }

pub fn store_games(tab: BrowserTab, games: [Text]) { tab.store(:unsent, "floors", save_of(games)) }

// Plays on in another tab, whose saves `tab` isn't told of.
pub fn while_frozen(tab: BrowserTab, play: fn(BrowserTab)) {
  other = open_tab("/", browser: "elsewhere")
  other.store(:unsent, "floors", saved_text(tab))
  other.visit(tab.address())
  play(other)
  tab.store(:unsent, "floors", saved_text(other), is_heard: false)
  other.close()
}
