// What the charge could be at every step of a route. This is what a chart draws. It has a column
// for each tile, and then one for the doorknob, which releases a charge just as metal does.
import ./charge { Material, sparks_from }
import ./choices { Choices, picks_from }
import ./completion { Progress, completes, has_ending, step_all }

part outlook_lemmas
part outlook_witnesses

const doorknob = Choices { carpet: false, wood: false, metal: true }

// One line of a chart: stepping onto `material` with a charge of `from`.
pub data Move { from: Int, material: Material }

pub fn Move.to(self) -> Int { @material.charge_after(@from) }

// The charge after the first `steps` tiles of a walk.
pub spec fn charge_at(walk: [Material], steps: Int) -> Int {
  if steps <= 0 or steps > walk.size { return 0 }
  match walk[steps - 1] {
    :carpet => charge_at(walk, steps - 1) + 1
    :wood => charge_at(walk, steps - 1)
    :metal => 0
  }
}

// Whether this is the move that `walk` makes in the column `at`.
pub spec fn makes(walk: [Material], at: Int, move: Move) -> Bool {
  move.from == charge_at(walk, at) and move.material == (walk.get(at) else Material.metal)
}

pub spec fn shows(moves: [Move], walk: [Material], at: Int) -> Bool {
  any move in moves { makes(walk, at, move) }
}

// A chart calls a move certain if it's alone in its column, so none may be there twice.
pub spec fn has_no_repeats(moves: [Move]) -> Bool {
  every later in 0..moves.size {
    every earlier in 0..later { moves[earlier] != moves[later] }
  }
}

pub spec fn is_rising(charges: [Int]) -> Bool {
  every later in 0..charges.size {
    every earlier in 0..later { charges[earlier] < charges[later] }
  }
}

// A walk that a proof can put together.
pub spec data Way { walk: [Material] }

// Whether some way of filling the gaps makes this move.
pub spec fn could_happen(move: Move, at: Int, strip: [Choices]) -> Bool {
  any way: Way { picks_from(way.walk, strip) and makes(way.walk, at, move) }
}

// Whether some way of completing the list makes this move.
pub spec fn could_fit(move: Move, at: Int, strip: [Choices], list: [Int]) -> Bool {
  any way: Way {
    completes(way.walk, strip, list) and makes(way.walk, at, move)
  }
}

// For each column, the moves that are part of some way to complete the list.
pub fn moves_that_fit(strip: [Choices], list: [Int]) -> List<List<Move>> {
  claim result.size == strip.size + 1
  claim every moves in result { has_no_repeats(moves) }

  // The chart never hides something that could have happened.
  claim every walk: List<Material> {
    if completes(walk, strip, list) {
      every at in 0..=strip.size { shows(result[at], walk, at) }
    }
  }

  // Nor does it show something that couldn't.
  claim every at in 0..=strip.size {
    every move in result[at] { could_fit(move, at, strip, list) }
  }

  var steps = List<List<Move>>()
  var states: List<Progress> = [Progress {}]
  for at, tile in strip {
    invariant steps.size == at
    invariant every walk: List<Material> {
      if completes(walk, strip, list) {
        states.has(progress_at(walk, list, at))
          and every done in 0..at { shows(steps[done], walk, done) }
      }
    }

    // Some way of filling the tiles so far leads to each state.
    invariant every state in states { could_arrive(state, at, strip, list) }

    proof fitting_moves_are_real(states, at, strip, list)
    prove every walk: List<Material> {
      if completes(walk, strip, list) { goes_on(walk, strip, list, at) }
    } by {
      every_step_goes_on(walk, strip, list, at)
    }

    steps.push(moves_from(states, tile, strip[at + 1..], list))
    states = step_all(states, tile, list)
  }

  prove every walk: List<Material> {
    if completes(walk, strip, list) { ends_at_door(walk, list) }
  } by {
    progress_keeps_to_list(walk, list, walk.size)
  }

  steps.push(moves_from(states, doorknob, [], list))
  steps
}

fn moves_from(states: [Progress], tile: Choices, rest: [Choices], list: [Int]) -> List<Move> {
  claim has_no_repeats(result)
  claim every state in states {
    every material in Material.all {
      if tile.allows(material) and has_ending(state.after(material, list), rest, list) {
        result.has(Move { from: state.charge, material })
      }
    }
  }

  claim every move in result {
    tile.allows(move.material) and any state in states {
      state.charge == move.from and has_ending(state.after(move.material, list), rest, list)
    }
  }

  var moves = List<Move>()
  for state in states {
    for material in Material.all {
      move = Move { from: state.charge, material }
      if not tile.allows(material) or moves.has(move) { continue }
      if state.after(material, list) is some(next) and next.can_finish(rest, list) {
        moves.push(move)
      }
    }
  }

  moves
}

// For each column, the moves that the choices allow, whatever the list says.
pub fn moves_by_flooring(strip: [Choices]) -> List<List<Move>> {
  claim result.size == strip.size + 1
  claim every moves in result { has_no_repeats(moves) }
  claim every walk: List<Material> {
    if picks_from(walk, strip) {
      every at in 0..=strip.size { shows(result[at], walk, at) }
    }
  }

  claim every at in 0..=strip.size {
    every move in result[at] { could_happen(move, at, strip) }
  }

  var steps = List<List<Move>>()
  var charges: List<Int> = [0]
  for at, tile in strip {
    invariant steps.size == at
    invariant every walk: List<Material> {
      if picks_from(walk, strip) {
        (any from in charges { from == charge_at(walk, at) })
          and every done in 0..at { shows(steps[done], walk, done) }
      }
    }

    // Some way of filling the tiles so far leads to each charge.
    invariant every from in charges { could_carry(from, at, strip) }

    proof allowed_moves_are_real(charges, at, strip)
    moves = moves_onto(charges, tile)
    charges = charges_after(moves)
    steps.push(moves)
  }

  steps.push(moves_onto(charges, doorknob))
  steps
}

fn moves_onto(charges: [Int], tile: Choices) -> List<Move> {
  claim if is_rising(charges) { has_no_repeats(result) }
  claim every from in charges {
    every material in Material.all {
      if tile.allows(material) { result.has(Move { from, material }) }
    }
  }

  claim every move in result { charges.has(move.from) and tile.allows(move.material) }

  var moves = List<Move>()
  for from in charges {
    for material in Material.all {
      if tile.allows(material) { moves.push(Move { from, material }) }
    }
  }

  moves
}

// The charges that these moves lead to, smallest first. A chart has a dot for each.
pub fn charges_after(moves: [Move]) -> List<Int> {
  claim is_rising(result)
  claim every move in moves { result.has(move.to()) }
  claim every reached in result {
    any move in moves { move.to() == reached }
  }

  var charges = List<Int>()
  for move in moves {
    invariant every later in 0..charges.size {
      every earlier in 0..later { charges[earlier] != charges[later] }
    }

    if not charges.has(move.to()) { charges.push(move.to()) }
  }

  charges.sorted()
}
