import test_tabs { css, open_tab }
import ./playing { lay, solve_lobby }
import ./rules/puzzle { gaps }

with test_tabs

test "a solved floor leads up to the next, and Back returns to it" {
  tab = open_tab("/")
  solve_lobby(tab)
  tab.click("Up to floor 2")
  expect tab.is_visible("Floor 2: Mail Room") and tab.is_visible("7 tiles to lay")
  lay(tab, "D1", "Carpet")
  tab.back()
  expect tab.is_visible("Floor 1: Lobby") and tab.is_visible("Every spark is explained!")
}

test "an address without a real floor opens the one that was played last" {
  tab = open_tab("/?floor=3")
  tab.click("Wood")
  other = open_tab(each("/", "/?floor=0", "/?floor=1000", "/?floor=roof"))
  expect other.is_visible("Floor 3: Kitchen")
}

test "the top floor can be solved, and has nothing above it" {
  tab = open_tab("/?floor=999")
  top = building.puzzle_on(999)
  for at in gaps(top.given) { lay(tab, top.grid.name_of(at), top.answer[at].label) }
  expect tab.texts(css(".victory button")) == ["Play again"]
}

test "random use never breaks the page" {
  set_time_limit(2m)
  open_tab(each("/", "/?floor=4")).run_random_steps(120)
}
