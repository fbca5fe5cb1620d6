// Ruling materials out, and solving a floor by nothing else. The crosses under a chart, the hints
// and the puzzle maker all come through `rules_out`.
import ./charge { Material, builds_on, fills, sparks_from }
import ./completion { Progress, can_complete, completes, has_ending, unmarked }
import ./puzzle { Puzzle }

part deduction_lemmas

// This is `with_tile`, for other spec functions to use.
pub spec fn trying(floor: [Material?], tile: Int, material: Material?) -> [Material?] {
  range_list(0, floor.size).map(at => if at == tile { material } else { floor[at] })
}

// The floor with one tile changed.
pub fn with_tile(floor: [Material?], tile: Int, material: Material?) -> List<Material?> {
  require 0 <= tile < floor.size
  claim result == trying(floor, tile, material)
  claim result.size == floor.size
  claim every at in 0..floor.size {
    result[at] == if at == tile { material } else { floor[at] }
  }

  var changed = List<Material?>()
  changed.extend(floor)
  changed[tile] = material
  changed
}

// Whether this person's list can still be completed on this floor.
pub spec fn is_possible(puzzle: Puzzle, floor: [Material?], person: Int) -> Bool {
  require floor.size == puzzle.given.size and 0 <= person < puzzle.routes.size

  strip = puzzle.routes[person].tiles.map(tile => floor[tile])
  has_ending(Progress {}, unmarked(strip), puzzle.lists[person])
}

// Whether this person's list couldn't be completed with `material` on `tile`, if the rest of the
// floor stays as it is.
pub fn rules_out(
  puzzle: Puzzle,
  floor: [Material?],
  person: Int,
  tile: Int,
  material: Material,
) -> Bool {
  require floor.size == puzzle.given.size and 0 <= tile < floor.size
  require 0 <= person < puzzle.routes.size
  spec tried = with_tile(floor, tile, material)
  claim result == not can_complete(puzzle.routes[person].across(tried), puzzle.lists[person])
  claim result == not is_possible(puzzle, tried, person)

  // However the other gaps are filled, the route's sparks come out wrong.
  claim if result {
    every full: List<Material> {
      if fills(full, tried) {
        sparks_from(0, puzzle.routes[person].across(full)) != puzzle.lists[person]
      }
    }
  }

  strip = puzzle.routes[person].tiles.map(at => if at == tile { some(material) } else { floor[at] })
  not can_complete(strip, puzzle.lists[person])
}

// Whether `full` is a solution that keeps all that's on `floor`.
pub spec fn solves(full: [Material], puzzle: Puzzle, floor: [Material?]) -> Bool {
  fills(full, floor) and puzzle.is_explained_by(full)
}

// Whether the list of anyone who crosses this tile rules the material out.
pub spec fn is_ruled_out(
  puzzle: Puzzle,
  floor: [Material?],
  tile: Int,
  material: Material,
) -> Bool {
  require floor.size == puzzle.given.size and 0 <= tile < floor.size

  any person in 0..puzzle.routes.size {
    puzzle.routes[person].tiles.has(tile)
      and not is_possible(puzzle, trying(floor, tile, material), person)
  }
}

// The materials that nobody's list rules out for this tile.
pub fn candidates(puzzle: Puzzle, floor: [Material?], tile: Int) -> List<Material> {
  require floor.size == puzzle.given.size and 0 <= tile < floor.size
  claim every material in Material.all {
    result.has(material) == not is_ruled_out(puzzle, floor, tile, material)
  }

  claim every at in 1..result.size { Int(result[at - 1]) < Int(result[at]) }

  // A material that a solution needs is never eliminated.
  claim every full: List<Material> {
    if solves(full, puzzle, floor) { result.has(full[tile]) }
  } by {
    solution_is_not_ruled_out(puzzle, floor, full, tile)
  }

  people = puzzle.people_on(tile)
  var left = List<Material>()
  for material in Material.all {
    if not people.any(person => rules_out(puzzle, floor, person, tile, material)) {
      left.push(material)
    }
  }

  left
}

// Whether this is a gap on which every material but the answer's is ruled out.
pub spec fn is_forced(puzzle: Puzzle, floor: [Material?], tile: Int) -> Bool {
  require floor.size == puzzle.given.size and 0 <= tile < floor.size

  floor[tile] is none and every material in Material.all {
    material == puzzle.answer[tile] or is_ruled_out(puzzle, floor, tile, material)
  }
}

// Whether all that's laid is right, and nothing more can be deduced.
pub spec fn is_dead_end(puzzle: Puzzle, floor: [Material?]) -> Bool {
  builds_on(floor, puzzle.given)
    and fills(puzzle.answer, floor)
    and every tile in 0..floor.size { not is_forced(puzzle, floor, tile) }
}

// Whichever right tiles someone lays, in any order, another can be deduced until the floor is full.
pub spec fn needs_no_guessing(puzzle: Puzzle) -> Bool {
  every floor: List<Material?> {
    if is_dead_end(puzzle, floor) { not floor.has(none) }
  }
}

pub data Deduction { tile: Int, material: Material }

// Each gap that has only one material left.
pub fn deductions(puzzle: Puzzle, floor: [Material?]) -> List<Deduction> {
  require floor.size == puzzle.given.size
  claim every found in result { 0 <= found.tile < floor.size and floor[found.tile] is none }
  claim every full: List<Material> {
    if solves(full, puzzle, floor) {
      every found in result { full[found.tile] == found.material }
    }
  }

  claim if fills(puzzle.answer, floor) {
    every tile in 0..floor.size {
      is_forced(puzzle, floor, tile) == any found in result { found.tile == tile }
    }
  }

  var forced = List<Deduction>()
  for tile in 0..floor.size {
    invariant if fills(puzzle.answer, floor) {
      (every found in forced {
        0 <= found.tile < tile and is_forced(puzzle, floor, found.tile)
      })
        and every done in 0..tile {
          if is_forced(puzzle, floor, done) {
            any found in forced { found.tile == done }
          }
        }
    }

    if floor[tile] is none and candidates(puzzle, floor, tile) is [material] {
      forced.push(Deduction { tile, material })
    }
  }

  forced
}

// How far deduction gets, and in how many rounds. Each round depends on what the last one laid.
pub data Solving { floor: List<Material?>, rounds: Int }

// Lays what can be deduced until nothing more can. If that leaves no gap, the puzzle has just one
// solution, and needs no guessing.
pub fn solve(puzzle: Puzzle) -> Solving {
  claim result.floor.size == puzzle.given.size
  claim every full: List<Material> {
    if solves(full, puzzle, puzzle.given) { fills(full, result.floor) }
  }

  // No player gets stuck sooner than this does.
  claim every stuck: List<Material?> {
    if is_dead_end(puzzle, stuck) { builds_on(stuck, result.floor) }
  }

  var floor = puzzle.given, rounds = 0
  loop {
    invariant every stuck: List<Material?> {
      if is_dead_end(puzzle, stuck) { builds_on(stuck, floor) }
    }

    forced = deductions(puzzle, floor)
    if forced.is_empty() { return Solving { floor, rounds } }
    prove every stuck: List<Material?> {
      every found in forced {
        if is_dead_end(puzzle, stuck) { stuck[found.tile] == some(found.material) }
      }
    } by {
      stays_forced(puzzle, floor, stuck, found.tile)
    }

    for found in forced { floor[found.tile] = found.material }
    rounds += 1
  }
}
