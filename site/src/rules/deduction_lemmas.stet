// These say how laying more tiles changes what's possible.
part of deduction

// Only the tiles on a person's own route matter, and lifting some of those does no harm.
pub proof fn stays_possible(puzzle: Puzzle, before: [Material?], after: [Material?], person: Int) {
  require before.size == puzzle.given.size and after.size == before.size
  require 0 <= person < puzzle.routes.size

  spec tiles = puzzle.routes[person].tiles
  spec adds_nothing = every tile in tiles { after[tile] is none or after[tile] == before[tile] }
  claim if adds_nothing and is_possible(puzzle, before, person) {
    is_possible(puzzle, after, person)
  }

  if adds_nothing {
    completion.lifting_breaks_no_list(
      tiles.map(tile => before[tile]),
      tiles.map(tile => after[tile]),
      puzzle.lists[person],
    )
  }
}

proof fn stays_ruled_out(
  puzzle: Puzzle,
  floor: [Material?],
  later: [Material?],
  tile: Int,
  material: Material,
) {
  require floor.size == puzzle.given.size and 0 <= tile < floor.size and builds_on(later, floor)
  claim if is_ruled_out(puzzle, floor, tile, material) {
    is_ruled_out(puzzle, later, tile, material)
  }

  (fewer, more) = (trying(floor, tile, material), trying(later, tile, material))
  prove every person in 0..puzzle.routes.size {
    if is_possible(puzzle, more, person) { is_possible(puzzle, fewer, person) }
  } by {
    stays_possible(puzzle, more, fewer, person)
  }
}

proof fn stays_forced(puzzle: Puzzle, floor: [Material?], later: [Material?], tile: Int) {
  require floor.size == puzzle.given.size and 0 <= tile < floor.size and builds_on(later, floor)
  require is_forced(puzzle, floor, tile)
  claim later[tile] is not none or is_forced(puzzle, later, tile)

  // Whatever was ruled out still is.
  prove every material in Material.all {
    if is_ruled_out(puzzle, floor, tile, material) { is_ruled_out(puzzle, later, tile, material) }
  } by {
    stays_ruled_out(puzzle, floor, later, tile, material)
  }
}

proof fn solution_is_not_ruled_out(
  puzzle: Puzzle,
  floor: [Material?],
  full: [Material],
  tile: Int,
) {
  require floor.size == puzzle.given.size and 0 <= tile < floor.size
  claim if solves(full, puzzle, floor) { not is_ruled_out(puzzle, floor, tile, full[tile]) }

  if not solves(full, puzzle, floor) { return }
  tried = trying(floor, tile, full[tile])
  prove every person in 0..puzzle.routes.size { is_possible(puzzle, tried, person) } by {
    route = puzzle.routes[person]
    strip = unmarked(route.tiles.map(at => tried[at]))
    completion.no_ending_is_missed(Progress {}, route.across(full), strip, puzzle.lists[person])
  }
}
