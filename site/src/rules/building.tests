import crc
import ./deduction { solve }
import ./puzzle { gaps }
import ./tracing { expect_traceable }

// The fingerprint that each floor has always had, in order and ten to a line.
const fingerprints: [u8] = embed "fingerprints.txt"

fn expect_playable(number: FloorNumber, made: Puzzle) {
  expect_traceable(made.grid, made.routes, room_on(number).most_steps)
  unknown = gaps(made.given)
  expect made.routes.size == room_on(number).people and unknown.size >= made.routes.size
  expect unknown.all(tile => made.people_on(tile).size == 2)
  expect made.routes.all(route => route.tiles.any(tile => unknown.has(tile)))
  expect solve(made).floor == made.answer.map(material => some(material))

  // The last spark on each list is the one at the doorknob.
  for person, route in made.routes {
    var carried = 0
    for material in route.across(made.answer) { carried = material.charge_after(carried) }
    expect made.lists[person].last() == carried
  }
}

// Saved games and shared links have only a floor's number, so its puzzle mustn't change. If a
// fingerprint differs, mend the code and not the file. Making the floors is slow, so it's done
// once.
test "every floor can be solved without guessing, and is the puzzle that it has always been" {
  set_time_limit(2m)
  number = each(1..=top_floor)
  made = puzzle_on(number)
  expect_playable(number, made)
  expect fingerprint(made) == fingerprints.words().list()[number - 1].utf8_lossy()
}

test "the first and last named floors that come from a seed have these answers" {
  expect initials(2) == "mwcccmcwwcwcmcmc"
  expect initials(12) == "mwcmcccwmwcmmcwccccwwcmccwmccmccwwccmmcmcmccwcwwc"
}

fn initials(number: FloorNumber) -> Text {
  puzzle_on(number).answer.map(material => material.name.first_bytes(1)).join("")
}

// A checksum of all that a player sees or has to find.
fn fingerprint(made: Puzzle) -> Text {
  var text = "{made.grid.columns} by {made.grid.rows}:"
  for tile, material in made.answer {
    text.add(" {material.name}{if made.given[tile] is none { "?" } else { "" }}")
  }

  for person, route in made.routes {
    text.add("\n")
    for spot in route.spots(made.grid) { text.add("{spot.column},{spot.row} ") }
    for spark in made.lists[person] { text.add("!{spark}") }
  }

  crc.crc32(0, text).hex(8)
}

test "floors above the named ones are all in the tower" {
  expect title_of(1) == "Lobby" and title_of(12) == "Penthouse" and title_of(13) == "The Tower"
}

test "a floor is made again if someone's route has no unknown tile" {
  number = each(130, 162)
  expect_playable(number, puzzle_on(number))
}
