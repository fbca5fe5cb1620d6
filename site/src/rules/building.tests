import ./deduction { solve }
import ./puzzle { gaps }

fn expect_playable(number: FloorNumber) {
  made = puzzle_on(number)
  unknown = gaps(made.given)
  expect made.routes.size == room_on(number).people and unknown.size >= made.routes.size
  expect unknown.all(tile => made.people_on(tile).size == 2)
  expect made.routes.all(route => route.tiles.any(tile => unknown.has(tile)))
  expect solve(made).floor == made.answer.map(material => some(material))

  // The last spark on each list is the one at the doorknob.
  for person, route in made.routes {
    var carried = 0
    for material in route.across(made.answer) { carried = material.charge_after(carried) }
    expect made.lists[person].last() == carried
  }
}

// slow/every-floor.sh tries the rest of the tower.
test "each named floor, and the tower's first and last, can be solved without guessing" {
  for number in 1..=named_floors + 1 { expect_playable(number) }
  expect_playable(top_floor)
}

// Saved games and shared links have only a floor's number, so its puzzle mustn't change.
test "a floor is the same puzzle that it has always been" {
  expect initials(2) == "mwcccmcwwcwcmcmc"
  expect initials(12) == "mwcmcccwmwcmmcwccccwwcmccwmccmccwwccmmcmcmccwcwwc"
}

fn initials(number: FloorNumber) -> Text {
  puzzle_on(number).answer.map(material => material.name.first_bytes(1)).join("")
}

test "floors above the named ones are all in the tower" {
  expect title_of(1) == "Lobby" and title_of(12) == "Penthouse" and title_of(13) == "The Tower"
}

test "a floor is made again if someone's route has no unknown tile" {
  expect_playable(each(130, 162))
}
