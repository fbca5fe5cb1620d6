import json
import test_tabs { TabStorageArea, css, open_tab }
import ./keyboard
import ./playing {
  flooring, is_pencil_on, lay, mark, marks_on, progress_in_lift, save_of, saved_games, saved_text,
  selected, solve_lobby, store_games, tally, while_frozen,
}
import ./rules/charge { Material }
import ./rules/marks { Mark }

with test_tabs

test "a reload keeps the floor, and goes on from its first gap" {
  tab = open_tab("/")
  lay(tab, "B2", "Carpet")
  tab.reload()
  expect flooring(tab, "B2") == "carpet" and selected(tab) == "C2"
}

test "two tabs work on one floor, and neither can undo the other's tile" {
  (first, second) = (open_tab("/"), open_tab("/"))
  lay(first, "B2", "Carpet")
  expect not first.is_disabled("Undo")
  lay(second, "C2", "Metal")
  expect first.is_disabled("Undo") and flooring(first, "C2") == "metal"
  lay(first, "B3", "Wood")
  expect second.is_visible("Every spark is explained!")
}

test "a save that can't be read starts a new game" {
  tab = open_tab("/")
  store_games(tab, [`{"number":0,"laid":["lava"]}`])
  tab.reload()
  expect tab.is_visible("3 tiles to lay")
}

test "a save that's cut short starts afresh, and its text is kept" {
  tab = open_tab("/")
  solve_lobby(tab)
  whole = saved_text(tab) else panic("the win wasn't saved")
  cut = whole.first_bytes(whole.size - 5)
  tab.store(:unsent, "floors", cut)
  tab.reload()
  expect tab.is_visible("Floor 1: Lobby") and tab.is_visible("3 tiles to lay")
  lay(tab, "B2", "Carpet")
  expect tab.is_visible("2 tiles to lay") and tab.stored(:unsent, "floors.unread") == cut
}

test "a floor can be solved when nothing can be saved" {
  tab = open_tab("/")
  tab.set_storage_full(true)
  solve_lobby(tab)
  expect tab.is_visible("Every spark is explained!")
}

test "a hint from the last game isn't free in one that another tab has started" {
  (first, second) = (open_tab("/"), open_tab("/"))
  first.click("Hint")
  solve_lobby(second)
  second.click("Play again")
  first.press("h")
  solve_lobby(first)
  expect first.is_visible("It took 0 shocks and 1 hint.")
}

test "a move keeps every other floor's game, and makes its own the last played" {
  tab = open_tab("/")
  text =
    save_of(List.filled_by(999, at => json.fill(`{"number":?,"shocks":2,"best":"solved"}`, at + 1)))

  // Earlier releases saved in :local.
  tab.store(each(TabStorageArea.unsent, TabStorageArea.local), "floors", text)
  tab.visit("/?floor=2")
  tab.click("Wood")

  before = json.decode<Saved>(text).attempts
  after = saved_games(tab)
  expect after.size == 999
  expect after.filter(game => game.number != 2) == before.filter(game => game.number != 2)
  tab.visit("/")
  expect tab.is_visible("Floor 2: Mail Room")
}

test "a tab that hasn't heard of a flawless win doesn't erase it" {
  tab = open_tab("/")
  while_frozen(tab, other => solve_lobby(other))
  tab.click("Wood")
  tab.reload()
  tab.click("Floor 1: Lobby")
  expect progress_in_lift(tab)[0] == "Flawless"
}

test "whatever is pressed in a tab that's behind, it catches up and erases nothing" {
  tab = open_tab("/")
  for key in ["w", "c", "m", "ctrl+z"] { tab.press(key) }
  while_frozen(tab, other => lay(other, "C2", "Wood"))
  newest = saved_text(tab)
  tab.click(each("Metal", "Lift this tile", "Lift all your tiles", "Undo", "Redo", "Hint"))
  expect saved_text(tab) == newest and tally(tab) == "1 tile to lay · 3 shocks"
  expect tab.is_disabled("Undo") and tab.is_disabled("Redo") and tab.count(css(".hinting")) == 0
  solve_lobby(tab)
  expect tab.is_visible("It took 3 shocks and 0 hints.")
}

test "Play again in a tab that's behind doesn't wipe the game that's now going on" {
  tab = open_tab("/")
  solve_lobby(tab)
  while_frozen(tab, other => {
    other.click("Play again")
    lay(other, "B2", "Carpet")
  })

  tab.click("Play again")
  expect tab.is_visible("2 tiles to lay")
}

test "Play again in a tab that's behind still turns Pencil off, and goes to the first gap" {
  (tab, other) = (open_tab("/"), open_tab("/"))
  mark(tab, "B3", "Metal")
  solve_lobby(other)
  while_frozen(tab, elsewhere => {
    elsewhere.click("Play again")
    lay(elsewhere, "B2", "Carpet")
  })

  expect is_pencil_on(tab) and selected(tab) == "B3"
  tab.click("Play again")
  expect not is_pencil_on(tab) and selected(tab) == "C2"
}

test "in a tab that has missed only a hint, a refused move ends Undo, and a refused hint doesn't" {
  tab = open_tab("/")
  lay(tab, "B2", "Carpet")
  while_frozen(tab, other => other.click("Hint"))
  newest = saved_text(tab)
  pressed = each("Wood", "Hint")
  tab.click(pressed)
  expect saved_text(tab) == newest and tab.count(css(".hinting")) == 0
  expect tab.is_disabled("Undo") == (pressed == "Wood")
}

test "a hint from the last game isn't paid for by a different one in the new game" {
  (first, second) = (open_tab("/"), open_tab("/"))
  first.click("Hint")
  solve_lobby(second)
  second.click("Play again")
  second.press("left")
  second.click("Hint")
  first.press("h")
  solve_lobby(first)
  expect first.texts(css(".victory p")) == ["It took 0 shocks and 2 hints."]
}

test "one game that can't be read doesn't take the other floors with it" {
  tab = open_tab("/")
  store_games(tab, [`{"number":2,"best":"flawless"}`, `{"number":3,"laid":["lava"]}`])
  tab.visit("/?floor=1")
  tab.click("Carpet")
  tab.click("Floor 1: Lobby")
  expect progress_in_lift(tab)[..3] == ["Begun", "Flawless", "New"]
}

test "a saved count that no play could reach doesn't hide a shock, or panic" {
  tab = open_tab("/")
  shocks = each(-1, Int.max_value())
  store_games(tab, [json.fill(`{"number":1,"shocks":?}`, shocks)])
  tab.visit("/")
  tab.click("Wood")
  expect tally(tab) == "2 tiles to lay · 1 shock"
}

test "whatever is wrong with a game, and wherever it's saved, just the others are kept" {
  all_three_struck = Material.all.map(material => Mark { tile: 5, material })
  damaged: List<Text> = [
    `null`,
    `{}`,
    `{"number":1000}`,
    `{"number":3,"laid":7}`,
    `{"number":3,"laid":["lava"]}`,
    `{"number":3,"shocks":"two"}`,
    `{"number":3,"hints":-1}`,
    `{"number":3,"best":"gold"}`,
    `{"number":3,"restarts":9223372036854775807}`,
    `{"number":3,"marks":7}`,
    `{"number":3,"marks":{"struck":[{"tile":5,"material":"lava"}]}}`,
    json.fill(`{"number":3,"marks":{"struck":?}}`, all_three_struck),
  ]
  var games: List<Text> = [`{"number":2,"best":"flawless"}`, `{"number":40,"hints":2}`]
  sound = games.map(game => json.decode<Attempt>(game))
  which = each(0..12)
  games.insert(which % 3, damaged[which])

  tab = open_tab("/")
  store_games(tab, games)
  tab.visit("/?floor=1")
  tab.click("Carpet")
  expect saved_games(tab).filter(game => game.number != 1) == sound
  expect tab.stored(:unsent, "floors.replaced") == save_of(games)
}

test "a game's saved marks are kept by its next move, and cleared by Play again" {
  tab = open_tab("/")
  store_games(tab, [`{"number":1,"marks":{"struck":[{"tile":5,"material":"carpet"}]}}`])
  tab.reload()
  solve_lobby(tab)
  expect (saved_text(tab) else "").contains(`"marks":{"struck":[{"tile":5,"material":"carpet"}]}`)
  tab.click("Play again")
  expect saved_games(tab)[0].marks.struck == []
}

test "Undo can't erase a mark that another tab has made" {
  (first, second) = (open_tab("/"), open_tab("/"))
  lay(first, "B2", "Carpet")
  mark(second, "B3", "Metal")
  expect first.is_disabled("Undo") and not second.is_disabled("Undo")
}

test "a tab that has missed a mark catches up, and neither marks nor lays over it" {
  tab = open_tab("/")
  mark(tab, "B2", "Wood")
  if each(false, true) { tab.click("Pencil") }
  while_frozen(tab, other => mark(other, "B2", "Metal"))
  newest = saved_text(tab)
  tab.click(each("Carpet", "Erase all marks", "Undo"))
  expect saved_text(tab) == newest and marks_on(tab, "B2") == "WM" and tab.is_disabled("Undo")
}

test "whatever is pressed, nothing is saved where a crash could take it" {
  set_time_limit(2m)
  tab = open_tab("/?floor=2")
  for command in keyboard.commands { tab.press(command.keys.replace("mod", "ctrl")) }

  // The Tab key reaches every control, and Escape closes any dialog that one opens.
  for _ in 0..tab.count(css("button, [tabindex='0']")) + 1 {
    for key in ["tab", "enter", "escape"] { tab.press(key) }
  }

  for area in TabStorageArea.all.filter(area => area != :unsent) {
    expect tab.stored_keys(area) == []
  }

  expect tab.stored_keys(:unsent).has("floors") and tab.stored_keys(:unsent).has("assistance")
}
