import test_tabs { BrowserTab, css, open_tab }
import ./playing {
  charges, coach, flooring, is_pencil_on, lay, mark, marks_on, of_person, progress_in_lift,
  saved_games, saved_text, selected, solve_lobby, tally, tile,
}

with test_tabs

const no_way = "No way fits your marks"

fn hints_counted(tab: BrowserTab) -> Int { saved_games(tab)[0].hints }

// A chart's possible charges, in short, as in "0, 0/1, 1/2".
fn chart(tab: BrowserTab, name: Str) -> Text { charges(tab, name).replace(" or ", "/") }

test "while Pencil is on, the keys strike a material off or restore it, and lay nothing" {
  tab = open_tab("/")
  expect not is_pencil_on(tab) and tab.count(css(".marking")) == 0
  for key in ["p", "m", "c", "w", "c", "w"] { tab.press(key) }
  expect is_pencil_on(tab) and tab.count(css(".marking")) == 2
  expect coach(tab).starts_with("Pencil is on.")
  expect marks_on(tab, "B2") == "WM" and flooring(tab, "B2") == "unknown"
  expect tally(tab) == "3 tiles to lay"
  for key in ["p", "c"] { tab.press(key) }
  expect flooring(tab, "B2") == "carpet"
}

test "a mark shows on the plan, under both charts, on its button and to a screen reader" {
  tab = open_tab("/")
  mark(tab, "B2", "Metal")
  mark(tab, "B2", "Carpet")
  expect tab.name_of(tile("B2")) == "B2, unknown, carpet and metal struck off"
  for name in ["Mia", "Otto"] {
    expect tab.texts(of_person(name, ".selected .strike")) == ["C", "M"]
  }

  expect tab.texts(css(".struck b")) == ["Carpet", "Metal"] and tab.count(css(".ruled-out")) == 0
  expect tab.attribute("Metal", "aria-describedby") == "struck-metal about-metal"
  expect tab.name_of(css("#struck-metal")) == "struck off"
  expect tab.attribute("Wood", "aria-describedby") == "about-wood"
}

test "Pencil is off whenever a floor opens, and can't disturb one that's solved" {
  (tab, other) = (open_tab("/"), open_tab("/"))
  mark(tab, "B2", "Wood")
  expect not is_pencil_on(other)
  solve_lobby(other)
  won = saved_text(tab)
  for key in ["w", "m"] { tab.press(key) }
  expect saved_text(tab) == won and tab.is_disabled("Erase all marks")
  tab.click("Play again")
  expect not is_pencil_on(tab) and coach(tab).starts_with("Everyone keeps")
  tab.click("Pencil")
  tab.click("Floor 1: Lobby")
  tab.click(css(".stop", showing: "Mail Room"))
  expect not is_pencil_on(tab)
}

test "a refusal says why, changes nothing, and stays until the player does something else" {
  tab = open_tab("/")
  lay(tab, "B2", "Carpet")
  before = saved_text(tab)
  mark(tab, "B2", "Wood")
  expect coach(tab) == "B2 is laid, and only a gap can be marked." and saved_text(tab) == before
  tab.press(each("right", "p", "backspace", "ctrl+z", "h"))
  expect tab.count(css(".refusal")) == 0
}

test "lifting every tile keeps the marks, and erasing them takes hidden ones too" {
  tab = open_tab("/?floor=2")
  expect tab.is_disabled("Erase all marks")
  mark(tab, "B4", "Wood")
  tab.click("Pencil")
  lay(tab, "B4", "Carpet")
  mark(tab, "D2", "Metal")
  tab.click("Lift all your tiles")
  expect marks_on(tab, "B4") == "W" and marks_on(tab, "D2") == "M"
  tab.click("Undo")
  tab.click("Erase all marks")
  expect flooring(tab, "B4") == "carpet" and tab.is_disabled("Erase all marks")
  tab.click(tile("B4"))
  tab.click("Lift this tile")
  expect flooring(tab, "B4") == "unknown" and tab.count(css(".strike")) == 0
  for _ in 0..2 { tab.click("Undo") }
  expect flooring(tab, "B4") == "carpet" and marks_on(tab, "B4") == ""
  expect marks_on(tab, "D2") == "M"
  tab.click("Lift this tile")
  expect marks_on(tab, "B4") == "W"
}

test "marks narrow a chart, and lay nothing" {
  tab = open_tab("/?floor=2")
  tab.click(tile("B4"))
  expect chart(tab, "Mia") == "0, 0/1, 1/2, 2/3, 0/3"
  for material in ["Wood", "Metal"] { mark(tab, "B4", material) }
  expect chart(tab, "Mia") == "0, 1, 2, 2/3, 0/3"
  mark(tab, "C3", "Carpet")
  expect chart(tab, "Mia") == "0, 1, 2, 2, 3"
  tab.click("Expert")
  expect chart(tab, "Mia") == "0, 1, 2, 0/2, 0/1/2/3"
  expect tally(tab) == "7 tiles to lay" and tab.count(css(".walk")) == 0
}

test "a chart says when no way fits the marks, and nothing else judges them" {
  tab = open_tab("/")
  mark(tab, "B2", "Carpet")
  expect tab.has_text(of_person("Mia", "header"), no_way)
  expect not tab.has_text(of_person("Otto", "header"), no_way)
  expect chart(tab, "Mia") == "1, 0/1, 0/1/2, 1/2/3" and chart(tab, "Otto") == "0, 1, 1, 2"
  expect tab.count(css(".impossible")) == 0 and tally(tab) == "3 tiles to lay"
  tab.click("Expert")
  expect chart(tab, "Mia") == "1, 0/1, 0/1/2, 1/2/3" and not tab.is_visible(no_way)
  tab.click("Guided")
  expect tab.is_visible(no_way) and tab.texts(css(".material.ruled-out b")) == ["Wood", "Metal"]
  expect tab.count(of_person("Mia", ".selected .ruled-out")) == 2
  expect tab.count(of_person("Mia", ".selected .carpet.ruled-out")) == 0
}

test "a struck material can be laid, which hides its mark until it's lifted" {
  tab = open_tab("/")
  mark(tab, "B2", "Carpet")
  tab.click("Pencil")
  tab.click("Carpet")
  expect tally(tab) == "2 tiles to lay" and tab.count(css(".strike")) == 0
  expect chart(tab, "Mia") == "1, 2, 0, 1" and not tab.is_visible(no_way)
  tab.click("Lift this tile")
  expect marks_on(tab, "B2") == "C" and tab.is_visible(no_way)
  solve_lobby(tab)
  expect tab.is_visible("Flawless: no shocks and no hints.")
  tab.click("Play again")
  expect tab.count(css(".strike")) == 0 and tab.is_disabled("Erase all marks")
}

test "a gap's last material stays, and marks are undone, redone and saved" {
  tab = open_tab("/")
  for material in ["Carpet", "Metal"] { mark(tab, "B3", material) }
  expect chart(tab, "Otto") == "0, 1, 2, 2"
  tab.click("Wood")
  expect coach(tab) == "You can't strike wood: it's B3's last material."
  tab.click("Undo")
  expect marks_on(tab, "B3") == "C" and chart(tab, "Otto") == "0, 1, 2, 0/2"
  tab.click("Redo")
  tab.reload()
  expect marks_on(tab, "B3") == "CM" and not is_pencil_on(tab)
  tab.click("Floor 1: Lobby")
  expect progress_in_lift(tab)[0] == "Begun"
}

test "a hint names a wrongly marked gap, then its material, until that's restored" {
  tab = open_tab("/?floor=2")
  mark(tab, "C3", "Wood")
  mark(tab, "D1", "Carpet")
  tab.click(tile("B4"))
  tab.click("Hint")
  nudge = "A mark on D1 strikes off the material that belongs there."
  expect selected(tab) == "D1" and coach(tab) == nudge
  mark(tab, "D2", "Metal")
  expect coach(tab) == nudge
  tab.click("Tell me")
  expect coach(tab) == "Restore carpet on D1." and hints_counted(tab) == 1
  tab.click("Carpet")
  expect marks_on(tab, "D1") == "" and tab.count(css(".hinting")) == 0
  tab.click("Hint")
  expect selected(tab) == "C3" and hints_counted(tab) == 2
}

test "a wrong tile comes before a wrong mark, and a refusal doesn't hide the hint" {
  tab = open_tab("/")
  mark(tab, "C2", "Carpet")
  tab.click("Pencil")
  lay(tab, "B2", "Wood")
  expect tab.texts(of_person("Mia", ".standing")) == ["Impossible"] and not tab.is_visible(no_way)
  expect chart(tab, "Mia") == "1, 1, 0/1, 1/2"
  mark(tab, "B3", "Wood")
  tab.click("Hint")
  expect selected(tab) == "B2"
  before = saved_text(tab)
  tab.press("c")
  expect saved_text(tab) == before and tally(tab) == "2 tiles to lay · 1 shock"
  expect tab.is_visible("B2 is laid, and only a gap can be marked.")
  expect coach(tab).starts_with("The lists can't all be completed with B2 as it is.")
}

test "a hint prefers the selected gap's wrong mark, and ignores one that's hidden" {
  tab = open_tab("/")
  for (name, right) in [("B2", "Carpet"), ("C2", "Metal"), ("B3", "Wood")] {
    mark(tab, name, right)
  }

  for _ in 0..2 { tab.press("h") }
  expect coach(tab) == "Restore wood on B3."
  tab.click("Pencil")
  lay(tab, "B2", "Carpet")
  for _ in 0..2 { tab.press("h") }
  expect coach(tab) == "Restore metal on C2." and hints_counted(tab) == 2
}

test "a hint ends however its mark goes, and comes back with it at no cost" {
  (tab, other) = (open_tab("/"), open_tab("/"))
  mark(tab, "B2", "Carpet")
  tab.click("Hint")
  match each(0..3) {
    0 => tab.click("Undo")
    1 => tab.click("Erase all marks")
    else => mark(other, "B2", "Carpet")
  }

  expect tab.count(css(".hinting")) == 0
  tab.click("Carpet")
  tab.click("Tell me")
  expect coach(tab) == "Restore carpet on B2." and hints_counted(tab) == 1
}

test "a hint about the lists outlasts any marking, even of its own tile" {
  tab = open_tab("/")
  tab.click("Hint")
  mark(tab, "B2", "Carpet")
  expect coach(tab) == "Mia's list is enough to settle B2."
  tab.click("Erase all marks")
  tab.click("Tell me")
  expect coach(tab).ends_with("So B2 is carpet.") and hints_counted(tab) == 1
}
