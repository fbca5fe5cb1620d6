import test_tabs { css, open_tab }

with test_tabs

test "the plan shows the given tiles, and keeps the others secret" {
  tab = open_tab("/")
  drawn = List.filled_by(
    12,
    tile => tab.attribute(css(".plan > g:nth-of-type({tile + 1}) .flooring"), "data-material")
      else "",
  )
  expect drawn[0..4] == ["wood", "carpet", "carpet", "wood"]
  expect drawn[4..8] == ["carpet", "unknown", "unknown", "carpet"]
  expect drawn[8..12] == ["carpet", "unknown", "carpet", "wood"]
}

test "each route runs from its person and their list to their door" {
  tab = open_tab("/")
  expect tab.texts(css(".plan .person > text")) == ["M", "O", "R"]
  expect tab.texts(css(".plan .tag")) == ["2·1", "2", "1·2"]

  // Otto comes in above A1, turns into B1, and goes down column B.
  expect tab.attribute(css(".plan > g:nth-of-type(14) .line"), "d")
    == "M50 -50 L50 0 Q50 50 100 50 Q150 50 150 100 Q150 150 150 200 Q150 250 150 300 L150 350"
  expect tab.attribute("Otto felt 2: open", "transform") == "translate(50 -50)"
  expect tab.attribute(css(".door", text: "O"), "transform") == "translate(150 350)"
}

test "the routes through the selected tile stand out, and a door picks its own" {
  tab = open_tab("/")
  expect tab.texts(css(".shown .door")) == ["M", "O"]
  tab.click(css(".door", text: "R"))
  expect tab.texts(css(".shown .door")) == ["M", "R"]
}
