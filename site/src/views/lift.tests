import test_tabs { css, open_tab }
import ../keyboard
import ../playing { flooring, is_pencil_on, lay, progress_in_lift, saved_text, solve_lobby }

with test_tabs

test "the lift shows how each floor is going, and each keeps its own tiles and history" {
  tab = open_tab("/?floor=2")
  lay(tab, "C2", "Wood")
  tab.click("Floor 2: Mail Room")
  tab.click(css(".stop", showing: "Lobby"))
  expect flooring(tab, "C2") == "unknown" and tab.is_disabled("Undo")
  lay(tab, "B2", "Wood")
  solve_lobby(tab)
  tab.click("Floor 1: Lobby")
  expect progress_in_lift(tab)[..3] == ["Solved", "Begun", "New"]
}

test "a worse game doesn't take away a flawless one" {
  tab = open_tab("/")
  solve_lobby(tab)
  tab.click("Play again")
  lay(tab, "B2", "Wood")
  solve_lobby(tab)
  tab.click("Floor 1: Lobby")
  expect progress_in_lift(tab)[0] == "Flawless"
}

test "a surprise floor is in the tower, and joins the lift once it's begun" {
  tab = open_tab("/")
  tab.click("Floor 1: Lobby")
  tab.click("Surprise me")
  tab.click("Wood")
  tab.click(css("button", showing: "The Tower"))
  expect progress_in_lift(tab)[12..] == ["Begun"]
}

test "the lift lists tower floors in order, and choosing this floor only closes it" {
  tab = open_tab("/?floor=500")
  tab.click("Wood")
  tab.visit("/?floor=20")
  tab.click("Wood")
  tab.click("Pencil")
  tab.click("Floor 20: The Tower")
  expect tab.texts(css(".stop b")).join(" ") == "1 2 3 4 5 6 7 8 9 10 11 12 20 500"
  tab.click(css(".stop b", text: "20"))
  expect tab.count(css("dialog")) == 0 and tab.is_visible("Floor 20: The Tower")
  expect is_pencil_on(tab) and tab.is_enabled("Undo")
}

test "a floor that has cost a hint isn't new" {
  tab = open_tab("/")
  tab.click("Hint")
  tab.click("Floor 1: Lobby")
  expect progress_in_lift(tab)[0] == "Begun"
}

test "whichever key is pressed first, a floor is new just if nothing was saved for it" {
  tab = open_tab("/")
  tab.press(keyboard.commands[each(0..keyboard.commands.size)].keys.replace("mod", "ctrl"))
  tab.click("Floor 1: Lobby")
  expect progress_in_lift(tab)[0] == if saved_text(tab) is none { "New" } else { "Begun" }
}
