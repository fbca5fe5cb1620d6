import test_tabs { css, open_tab }
import ../rules/building { puzzle_on }
import ../staff { who }

with test_tabs

test "the plan shows the given tiles, and keeps the others secret" {
  tab = open_tab("/")
  drawn = List.filled_by(
    12,
    tile => tab.attribute(css(".plan > g:nth-of-type({tile + 1}) .flooring"), "data-material")
      else "",
  )
  expect drawn[0..4] == ["wood", "carpet", "carpet", "wood"]
  expect drawn[4..8] == ["carpet", "unknown", "unknown", "carpet"]
  expect drawn[8..12] == ["carpet", "unknown", "carpet", "wood"]
}

test "each route runs from its person and their list to their door" {
  tab = open_tab("/")
  expect tab.texts(css(".plan .person > text")) == ["M", "O", "R"]
  expect tab.texts(css(".plan .tag")) == ["2·1", "2", "1·2"]

  // Otto comes in above A1, turns into B1, and goes down column B.
  expect tab.attribute(css(".plan > g:nth-of-type(14) .line"), "d")
    == "M50 -50 L50 0 Q50 50 100 50 Q150 50 150 100 Q150 150 150 200 Q150 250 150 300 L150 350"
  expect tab.attribute("Otto felt 2: open", "transform") == "translate(50 -50)"
  expect tab.attribute(css(".door", text: "O"), "transform") == "translate(150 350)"
}

test "the routes through the selected tile stand out, and a door picks its own" {
  tab = open_tab("/")
  expect tab.texts(css(".shown .door")) == ["M", "O"]
  tab.click(css(".door", text: "R"))
  expect tab.texts(css(".shown .door")) == ["M", "R"]
}

// A tile is 100 units wide.
fn middle_of(column: Int, row: Int) -> Text { "{100 * column + 50} {100 * row + 50}" }

test "a large plan has each tile in its place, and each route over its own tiles" {
  number = each(11, 12)
  (tab, made) = (open_tab("/?floor={number}"), puzzle_on(number))
  columns = made.grid.columns
  middles = List.filled_by(made.given.size, tile => middle_of(tile % columns, tile / columns))
  for tile, given in made.given {
    drawn = css(".plan > [transform='translate({middles[tile]})'] .flooring")
    expect tab.attribute(drawn, "data-material") == (given?.name else "unknown")
  }

  for person, route in made.routes {
    (start, door) =
      (middle_of(route.start.column, route.start.row), middle_of(route.door.column, route.door.row))
    trail = ".plan > g:nth-of-type({middles.size + person + 1})"
    expect tab.texts(css("{trail} .person > text")) == [who(person).initial()]
    expect tab.attribute(css("{trail} .person"), "transform") == "translate({start})"
    expect tab.attribute(css("{trail} .door"), "transform") == "translate({door})"

    // The line has a curve for each tile, which bends toward that tile's middle.
    line = tab.attribute(css("{trail} .line"), "d") else ""
    curves = line.split('Q').list()[1..]
    expect line.starts_with("M{start} ") and line.ends_with(" L{door}")
    expect curves.size == route.tiles.size
    for step, tile in route.tiles { expect curves[step].starts_with("{middles[tile]} ") }
  }
}

// The other tests go by `data-material`, which a player can't see.
test "carpet is drawn red, wood brown, metal gray and a gap dark" {
  tab = open_tab("/?floor=2")
  (material, color) =
    each(("carpet", "#9c2f4c"), ("wood", "#a8743c"), ("metal", "#64778f"), ("unknown", "#131a33"))
  drawn = ".flooring[data-material='{material}']"
  expect 0 < tab.count(css(drawn))
  expect tab.count(css("{drawn} > rect[fill='{color}']")) == tab.count(css(drawn))
}
