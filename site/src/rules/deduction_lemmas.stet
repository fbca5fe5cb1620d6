// These say how laying more tiles changes what's possible.
part of deduction

// Only the tiles on a person's own route matter, and lifting some of those does no harm.
pub proof fn stays_possible(puzzle: Puzzle, before: [Material?], after: [Material?], person: Int) {
  require before.size == puzzle.given.size and after.size == before.size
  require 0 <= person < puzzle.routes.size

  spec tiles = puzzle.routes[person].tiles
  spec adds_nothing = every tile in tiles { after[tile] is none or after[tile] == before[tile] }
  claim if adds_nothing and is_possible(puzzle, before, person) {
    is_possible(puzzle, after, person)
  }

  if adds_nothing {
    completion.lifting_breaks_no_list(
      tiles.map(tile => before[tile]),
      tiles.map(tile => after[tile]),
      puzzle.lists[person],
    )
  }
}
