import json
import test_tabs { css, open_tab }
import ../playing { charges, lay, of_person, selected, store_games }
import ../preferences { Assistance }
import ../referee { Referee }
import ../rules/building { puzzle_on }
import ../rules/marks { Mark }

with test_tabs

test "the two routes that cross on the selected tile each have their list and chart" {
  tab = open_tab("/")
  expect tab.texts(css(".statement h2")) == ["Mia", "Otto"]
  expect tab.texts(of_person("Mia", ".sparks li")) == ["2", "1"]
  expect tab.texts(of_person("Mia", ".spark")) == ["2", "1"]
  expect tab.texts(of_person("Otto", ".step text")) == ["B2", "B3"]
  expect tab.attribute(of_person("Otto", ".step:first-child .flooring"), "data-material") == "wood"
  expect charges(tab, "Mia") == "1, 2, 0, 1"
  expect charges(tab, "Otto") == "0, 1, 1 or 2, 0 or 2"
}

// With five columns, their edges are at 34, 145, 256, 368, 479 and 590. Charges 0, 1 and 2 are at
// heights of 112, 62 and 12.
test "carpet climbs, wood stays level and metal drops" {
  tab = open_tab("/")
  expect tab.attribute(of_person("Otto", "[data-column='2'] .carpet"), "d") == "M256 62 L368 12"
  expect tab.attribute(of_person("Otto", "[data-column='2'] .wood"), "d") == "M256 62 L368 62"
  expect tab.attribute(of_person("Otto", "[data-column='3'] .metal"), "d") == "M368 12 L479 112"
  expect tab.count(of_person("Otto", "[data-column='2'] path")) == 2
  expect tab.attribute(of_person("Otto", ".selected"), "transform") == "translate(312 146)"
  expect tab.count(of_person("Otto", ".certain")) == 2
  expect tab.count(of_person("Otto", ".charges [cx='368']")) == 2
  expect tab.count(of_person("Otto", ".charges [cx='368']:is([cy='12'], [cy='62'])")) == 2
  expect tab.texts(of_person("Otto", ".level[y='12']")) == ["2"]
}

test "a tile can be picked from a chart, and laying it narrows that chart" {
  tab = open_tab("/")
  tab.click(css(".step", text: "B3"))
  expect selected(tab) == "B3" and tab.texts(css(".statement h2")) == ["Raj", "Otto"]
  tab.click("Wood")
  expect charges(tab, "Otto") == "0, 1, 2, 2"
  expect tab.attribute(of_person("Otto", ".selected .flooring"), "data-material") == "wood"
}

test "an impossible route shows what the floor would do instead" {
  tab = open_tab("/")
  lay(tab, "B2", "Carpet")
  lay(tab, "C2", "Carpet")
  expect tab.texts(of_person("Mia", ".standing")) == ["Impossible"]
  expect charges(tab, "Mia") == "1, 2, 3, 4" and tab.texts(of_person("Mia", ".spark")) == ["4"]
  tab.click("Metal")
  expect tab.texts(of_person("Mia", ".standing")) == ["Explained"]
}

test "a list is shown in the order that it was felt, and not by size" {
  tab = open_tab("/")
  tab.click(playing.tile("C2"))
  expect tab.texts(of_person("Mia", ".sparks li")) == ["2", "1"]
  expect tab.texts(of_person("Raj", ".sparks li")) == ["1", "2"]
}

// Opens a saved game, and has the referee read it back at these tiles with each level of help.
fn expect_drawn(number: Int, referee: Referee, tiles: [Int]) {
  tab = open_tab("/")
  laid = referee.floor.map(tile => tile?.name)
  struck = referee.marks.map(((tile, material)) => Mark { tile, material })
  store_games(tab, [json.fill(`{"number":?,"laid":?,"marks":{"struck":?}}`, number, laid, struck)])
  tab.visit("/")
  for tile in tiles {
    tab.click(playing.tile(referee.name_of(tile)))
    for help in Assistance.all {
      tab.click(help.label)
      referee.expect_shown(tab, help)
    }
  }
}

test "every state of the lobby has the lists, charts and crosses that the brief gives it" {
  lobby = puzzle_on(1)
  choices: List<Material?> = [none, :carpet, :wood, :metal]
  var referee = Referee { puzzle: lobby, floor: lobby.given }
  for tile in [5, 6, 9] { referee.floor[tile] = choices[each(0..4)] }
  expect_drawn(1, referee, referee.unknown())
}

test "the largest floor, half laid, has the lists, charts and crosses that the brief gives it" {
  set_time_limit(2m)
  penthouse = puzzle_on(12)
  var referee = Referee { puzzle: penthouse, floor: penthouse.given }
  for at, tile in referee.unknown() {
    if at % 2 == 0 { referee.floor[tile] = penthouse.answer[tile] }
  }

  // This is a tile on each route.
  tiles = penthouse.routes.filter_map(
    route => route.tiles.first_where(tile => penthouse.is_unknown(tile))
  )
  expect_drawn(12, referee, tiles)
}

test "every way to mark Mia's two gaps has the charts and crosses that the referee gives it" {
  lobby = puzzle_on(1)
  strikes: List<List<Material>> = [
    [],
    [:carpet],
    [:wood],
    [:metal],
    [:carpet, :wood],
    [:carpet, :metal],
    [:wood, :metal],
  ]
  var referee = Referee { puzzle: lobby, floor: lobby.given }
  for tile in [5, 6] {
    for material in strikes[each(0..7)] { referee.marks.push((tile, material)) }
  }

  expect_drawn(1, referee, [5])
}

test "the largest floor, with marks that are right, wrong and hidden, has the right charts" {
  set_time_limit(2m)
  penthouse = puzzle_on(12)
  var referee = Referee { puzzle: penthouse, floor: penthouse.given }
  for at, tile in referee.unknown() {
    if at % 3 == 0 { referee.floor[tile] = penthouse.answer[tile] }
    wrong = Material.all.filter(material => material != penthouse.answer[tile])
    referee.marks.push((tile, if at % 7 == 0 { penthouse.answer[tile] } else { wrong[at % 2] }))
  }

  expect_drawn(12, referee, [0, 10, 20, 30].map(at => referee.unknown()[at]))
}
