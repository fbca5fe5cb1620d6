// A puzzle that someone is part of the way through.
import ./charge { Material, builds_on, fills, sparks_from, sparks_of }
import ./completion { can_complete }
import ./deduction { is_possible, with_tile }
import ./puzzle { Puzzle }

pub type Board { pub readonly puzzle: Puzzle, pub readonly floor: List<Material?> }
  // Nothing that a player does can change a tile that was given.
  claim @floor.size == @puzzle.given.size
  claim every tile in 0..@floor.size {
    @puzzle.given[tile] is none or @floor[tile] == @puzzle.given[tile]
  }

// Starts from `laid`, which may be anything that was saved. What doesn't fit the puzzle is ignored.
pub fn Board.new(take puzzle: Puzzle, laid: [Material?]) -> Board {
  claim identical(result.puzzle, puzzle)
  claim every tile in 0..result.floor.size {
    if result.puzzle.given[tile] is none {
      result.floor[tile] == if tile < laid.size { laid[tile] } else { none }
    }
  }

  var floor = List<Material?>()
  for tile, given in puzzle.given {
    floor.push(if given is none and tile < laid.size { laid[tile] } else { given })
  }

  Board { puzzle, floor }
}

pub fn Board.strip(self, person: Int) -> List<Material?> {
  require 0 <= person < @puzzle.routes.size

  @puzzle.routes[person].across(@floor)
}

pub fn Board.rules_out(self, person: Int, tile: Int, material: Material) -> Bool {
  require 0 <= person < @puzzle.routes.size and 0 <= tile < @floor.size
  claim result == not is_possible(@puzzle, with_tile(@floor, tile, material), person)

  deduction.rules_out(@puzzle, @floor, person, tile, material)
}

// A route is `open` while it has gaps that could still be filled so as to give its list.
pub type Standing = open | explained | impossible

pub fn Board.standing(self, person: Int) -> Standing {
  require 0 <= person < @puzzle.routes.size
  claim (result == :impossible) == not can_complete(@strip(person), @puzzle.lists[person])
  claim (result == :impossible) == not is_possible(@puzzle, @floor, person)
  claim if result == :explained { not @strip(person).has(none) }

  // With no gaps left, a route is explained just when its sparks are its list, in size and order.
  claim every walk: List<Material> {
    if fills(walk, @strip(person)) and not @strip(person).has(none) {
      (result == :explained) == (sparks_from(0, walk) == @puzzle.lists[person])
    }
  }

  strip = @strip(person)
  if not can_complete(strip, @puzzle.lists[person]) { return :impossible }
  if strip.has(none) { :open } else { :explained }
}

pub fn Board.people_who_are(self, standing: Standing) -> List<Int> {
  claim every person: Int {
    result.has(person) == (0 <= person < @puzzle.routes.size and @standing(person) == standing)
  }

  @puzzle.people().filter(person => @standing(person) == standing)
}

pub fn Board.laying(self, tile: Int, material: Material?) -> Board {
  claim identical(result.puzzle, @puzzle)
  claim result.floor
    == if @puzzle.given[tile] is none { with_tile(@floor, tile, material) } else { @floor }

  Board(@puzzle, with_tile(@floor, tile, material))
}

// The people whose lists this material would break. One that's broken elsewhere doesn't count.
pub fn Board.objectors(self, tile: Int, material: Material) -> List<Int> {
  require @puzzle.is_unknown(tile)
  spec bare = with_tile(@floor, tile, none)
  spec tried = with_tile(@floor, tile, material)
  claim every person in result { @rules_out(person, tile, material) }
  claim every person in 0..@puzzle.routes.size {
    result.has(person)
      == (is_possible(@puzzle, bare, person) and not is_possible(@puzzle, tried, person))
  } by {
    deduction.stays_possible(@puzzle, bare, tried, person)
  }

  // No list is broken unnoticed, even one that was explained.
  claim every person in 0..@puzzle.routes.size {
    if is_possible(@puzzle, @floor, person) and not is_possible(@puzzle, tried, person) {
      result.has(person)
    }
  } by {
    deduction.stays_possible(@puzzle, @floor, bare, person)
  }

  // Nobody objects to the right material, unless some other tile is wrong.
  claim if fills(@puzzle.answer, tried) { result.is_empty() }

  lifted = @laying(tile, none)
  prove identical(lifted.floor, bare)
  @puzzle.people_on(tile)
    .filter(person => lifted.standing(person) == :open and @rules_out(person, tile, material))
}

// The floor on its way from `before` to `after`, when the tiles ahead of `next` have been laid.
spec fn partway(before: [Material?], after: [Material?], next: Int) -> [Material?] {
  require before.size == after.size

  range_list(0, before.size).map(tile => if tile < next { after[tile] } else { before[tile] })
}

spec fn breaks_a_list(puzzle: Puzzle, before: [Material?], after: [Material?]) -> Bool {
  require before.size == puzzle.given.size and after.size == before.size

  any person in 0..puzzle.routes.size {
    is_possible(puzzle, before, person) and not is_possible(puzzle, after, person)
  }
}

// The shocks for filling several gaps at once, which are those of laying them in reading order.
// Two harmless tiles may break a list together, so each is judged with the earlier ones laid.
pub fn Board.shocks_for(self, filled: [Material?]) -> Size {
  require filled.size == @floor.size
  proved require builds_on(filled, @floor)
  claim result == range_list(0, filled.size).count(tile => {
    breaks_a_list(@puzzle, partway(@floor, filled, tile), partway(@floor, filled, tile + 1))
  })

  // No list is broken for free, and a floor that's right costs nothing.
  claim if breaks_a_list(@puzzle, @floor, filled) { result > 0 }
  claim if fills(@puzzle.answer, filled) { result == 0 }

  var floor = @floor, shocks = 0
  for tile, wanted in filled {
    invariant floor == partway(@floor, filled, tile)
    invariant shocks == range_list(0, tile).count(earlier => {
      breaks_a_list(@puzzle, partway(@floor, filled, earlier), partway(@floor, filled, earlier + 1))
    })

    invariant shocks >= 0 and if breaks_a_list(@puzzle, @floor, floor) { shocks > 0 }
    invariant if fills(@puzzle.answer, filled) { shocks == 0 }

    spec (before, after) = (partway(@floor, filled, tile), partway(@floor, filled, tile + 1))
    if floor[tile] is none and wanted is some(material) {
      board = Board(copy @puzzle, floor)
      prove identical(board.floor, before) and identical(with_tile(board.floor, tile, none), before)
      prove identical(with_tile(board.floor, tile, material), after)
      is_shock = not board.objectors(tile, material).is_empty()
      prove is_shock == breaks_a_list(@puzzle, before, after)
      if is_shock { shocks += 1 }
      floor[tile] = material
    } else {
      prove identical(before, after)
    }
  }

  shocks
}

pub fn Board.is_solved(self) -> Bool {
  claim if result { not @floor.has(none) }

  // A finished floor wins if every list matches, and never otherwise.
  claim every full: List<Material> {
    if fills(full, @floor) and not @floor.has(none) { result == @puzzle.is_explained_by(full) }
  }

  if @floor.has(none) { return false }
  laid = @floor.map(tile => tile else panic("there are no gaps"))
  for person, route in @puzzle.routes {
    if sparks_of(route.across(laid)) != @puzzle.lists[person] { return false }
  }

  true
}
