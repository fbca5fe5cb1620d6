import test_tabs { css, open_tab }
import ./playing { flooring, lay, progress_in_lift, saved_text, solve_lobby }
import ./rules/puzzle { gaps }

with test_tabs

test "a solved floor leads up to the next, and Back returns to it" {
  tab = open_tab("/")
  solve_lobby(tab)
  tab.click("Up to floor 2")
  expect tab.is_visible("Floor 2: Mail Room") and tab.is_visible("7 tiles to lay")
  lay(tab, "D1", "Carpet")
  tab.back()
  expect tab.is_visible("Floor 1: Lobby") and tab.is_visible("Every spark is explained!")
}

test "the lift shows how each floor is going, and each keeps its own tiles and history" {
  tab = open_tab("/?floor=2")
  lay(tab, "C2", "Wood")
  tab.click("Floor 2: Mail Room")
  tab.click(css(".stop", showing: "Lobby"))
  expect flooring(tab, "C2") == "unknown" and tab.is_disabled("Undo")
  lay(tab, "B2", "Wood")
  solve_lobby(tab)
  tab.click("Floor 1: Lobby")
  expect progress_in_lift(tab)[..3] == ["Solved", "Begun", "New"]
}

test "a worse game doesn't take away a flawless one" {
  tab = open_tab("/")
  solve_lobby(tab)
  tab.click("Play again")
  lay(tab, "B2", "Wood")
  solve_lobby(tab)
  tab.click("Floor 1: Lobby")
  expect progress_in_lift(tab)[0] == "Flawless"
}

test "a surprise floor is in the tower, and joins the lift once it's begun" {
  tab = open_tab("/")
  tab.click("Floor 1: Lobby")
  tab.click("Surprise me")
  tab.click("Wood")
  tab.click(css("button", showing: "The Tower"))
  expect progress_in_lift(tab)[12..] == ["Begun"]
}

test "the lift lists tower floors in order, and choosing this floor only closes it" {
  tab = open_tab("/?floor=500")
  tab.click("Wood")
  tab.visit("/?floor=20")
  tab.click("Wood")
  tab.click("Pencil")
  tab.click("Floor 20: The Tower")
  expect tab.texts(css(".stop b")).join(" ") == "1 2 3 4 5 6 7 8 9 10 11 12 20 500"
  tab.click(css(".stop b", text: "20"))
  expect tab.count(css("dialog")) == 0 and tab.is_visible("Floor 20: The Tower")
  expect playing.is_pencil_on(tab) and tab.is_enabled("Undo")
}

test "an address without a real floor opens the one that was played last" {
  tab = open_tab("/?floor=3")
  tab.click("Wood")
  other = open_tab(each("/", "/?floor=0", "/?floor=1000", "/?floor=roof"))
  expect other.is_visible("Floor 3: Kitchen")
}

test "the top floor can be solved, and has nothing above it" {
  tab = open_tab("/?floor=999")
  top = building.puzzle_on(999)
  for at in gaps(top.given) { lay(tab, top.grid.name_of(at), top.answer[at].label) }
  expect tab.texts(css(".victory button")) == ["Play again"]
}

test "a double click on the last tile doesn't leave the floor or start it again" {
  tab = open_tab("/")

  // On a phone, the buttons that do those appear over the materials.
  tab.resize(375, 740)
  lay(tab, "B2", "Carpet")
  lay(tab, "B3", "Wood")
  tab.click(playing.tile("C2"))
  tab.double_click("Metal")
  expect tab.is_visible("Every spark is explained!")
}

test "the largest floor fits a phone and a small laptop, with the materials in reach" {
  tab = open_tab("/?floor=12")
  for (width, height) in [(340, 640), (900, 600), (1366, 660)] {
    tab.resize(width, height)
    expect not tab.overflows_horizontally(css("html"))
    button = tab.bounding_box("Metal")
    expect button.x + button.width <= F64(width) and button.y + button.height <= F64(height)
  }
}

test "random use never breaks the page" {
  set_time_limit(2m)
  open_tab(each("/", "/?floor=4")).run_random_steps(120)
}

test "a floor that has cost a hint isn't new" {
  tab = open_tab("/")
  tab.click("Hint")
  tab.click("Floor 1: Lobby")
  expect progress_in_lift(tab)[0] == "Begun"
}

test "whichever key is pressed first, a floor is new just if nothing was saved for it" {
  tab = open_tab("/")
  tab.press(keyboard.commands[each(0..keyboard.commands.size)].keys.replace("mod", "ctrl"))
  tab.click("Floor 1: Lobby")
  expect progress_in_lift(tab)[0] == if saved_text(tab) is none { "New" } else { "Begun" }
}

test "the three material buttons are the same height, however their captions wrap" {
  tab = open_tab("/?floor=12")
  tab.click(each("Classic", "Guided"))
  for (width, height) in [(1280, 800), (1440, 900), (900, 600), (390, 780)] {
    tab.resize(width, height)
    buttons = tab.bounding_boxes(css(".material"))
    expect buttons.size == 3
    expect buttons.all(box => box.y == buttons[0].y and box.height == buttons[0].height)
  }
}
