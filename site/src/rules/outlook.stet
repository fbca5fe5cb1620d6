// What the charge could be at every step of a route. This is what a chart draws.
import ./charge { Material, fills, sparks_from }
import ./completion { Progress, allows, completes, has_ending, step_all }

part outlook_lemmas

// One line of a chart: stepping onto `material` with a charge of `from`.
pub data Move { from: Int, material: Material }

pub fn Move.to(self) -> Int { @material.charge_after(@from) }

// The charge after the first `steps` tiles of a walk.
pub spec fn charge_at(walk: [Material], steps: Int) -> Int {
  if steps <= 0 or steps > walk.size { return 0 }
  match walk[steps - 1] {
    :carpet => charge_at(walk, steps - 1) + 1
    :wood => charge_at(walk, steps - 1)
    :metal => 0
  }
}

// Whether these moves include the one that `walk` makes onto its tile at `at`.
pub spec fn shows(moves: [Move], walk: [Material], at: Int) -> Bool {
  any move in moves {
    move.from == charge_at(walk, at) and walk.get(at) == some(move.material)
  }
}

// For each tile, the moves onto it that are part of some way to complete the list.
pub fn moves_that_fit(strip: [Material?], list: [Int]) -> List<List<Move>> {
  claim result.size == strip.size

  // The chart never hides something that could have happened.
  claim every walk: List<Material> {
    if completes(walk, strip, list) {
      every at in 0..strip.size { shows(result[at], walk, at) }
    }
  }

  var steps = List<List<Move>>()
  var states: List<Progress> = [Progress {}]
  for at, tile in strip {
    invariant steps.size == at
    invariant every walk: List<Material> {
      if completes(walk, strip, list) {
        states.has(progress_at(walk, list, at))
          and every done in 0..at { shows(steps[done], walk, done) }
      }
    }

    prove every walk: List<Material> {
      if completes(walk, strip, list) { goes_on(walk, strip, list, at) }
    } by {
      every_step_goes_on(walk, strip, list, at)
    }

    steps.push(moves_from(states, tile, strip[at + 1..], list))
    states = step_all(states, tile, list)
  }

  steps
}

fn moves_from(states: [Progress], tile: Material?, rest: [Material?], list: [Int]) -> List<Move> {
  claim every state in states {
    every material in Material.all {
      if allows(tile, material) and has_ending(state.after(material, list), rest, list) {
        result.has(Move { from: state.charge, material })
      }
    }
  }

  var moves = List<Move>()
  for state in states {
    for material in Material.all {
      move = Move { from: state.charge, material }
      if not allows(tile, material) or moves.has(move) { continue }
      if state.after(material, list) is some(next) and next.can_finish(rest, list) {
        moves.push(move)
      }
    }
  }

  moves
}

// For each tile, the moves that the flooring allows, whatever the list says.
pub fn moves_by_flooring(strip: [Material?]) -> List<List<Move>> {
  var steps = List<List<Move>>()
  var charges = Set.of([0])
  for tile in strip {
    var moves = List<Move>()
    for from in charges {
      for material in Material.all {
        if allows(tile, material) { moves.push(Move { from, material }) }
      }
    }

    charges = Set.of(moves.map(move => move.to()))
    steps.push(moves)
  }

  steps
}
