// These show that a chart makes nothing up. For each move, they join a walk that gets to it with
// one that goes on from it.
part of outlook

spec fn column_of(strip: [Choices], at: Int) -> Choices {
  if 0 <= at < strip.size { strip[at] } else { doorknob }
}

spec fn one_of(tile: Choices) -> Material {
  if tile.carpet { :carpet } else if tile.wood { :wood } else { :metal }
}

proof fn later_steps_change_no_charge(start: [Material], rest: [Material], steps: Int) {
  require 0 <= steps <= start.size
  claim charge_at(start + rest, steps) == charge_at(start, steps)

  if steps > 0 { later_steps_change_no_charge(start, rest, steps - 1) }
}

// Whether someone could have this charge after `at` tiles.
spec fn could_carry(carried: Int, at: Int, strip: [Choices]) -> Bool {
  any start: Way {
    carries(start.walk, carried, strip) and start.walk.size == at
  }
}

spec fn carries(start: [Material], carried: Int, strip: [Choices]) -> Bool {
  start.size <= strip.size
    and picks_from(start, strip[..start.size])
    and charge_at(start, start.size) == carried
}

proof fn carries_by(start: [Material], carried: Int, strip: [Choices]) {
  require carries(start, carried, strip)
  claim could_carry(carried, start.size, strip)
}

proof fn allowed_moves_are_real(charges: [Int], at: Int, strip: [Choices]) {
  require every from in charges { could_carry(from, at, strip) }
  claim every move: Move {
    if charges.has(move.from) and column_of(strip, at).allows(move.material) {
      is_real(move, at, strip)
    }
  } by {
    prove every start: Way {
      if carries(start.walk, move.from, strip) and start.walk.size == at {
        is_real(move, at, strip)
      }
    } by {
      carry_on(start.walk, move, strip)
    }
  }
}

spec fn is_real(move: Move, at: Int, strip: [Choices]) -> Bool {
  next = match move.material {
    :carpet => move.from + 1
    :wood => move.from
    :metal => 0
  }

  could_happen(move, at, strip) and (at == strip.size or could_carry(next, at + 1, strip))
}

proof fn carry_on(start: [Material], move: Move, strip: [Choices]) {
  require carries(start, move.from, strip) and column_of(strip, start.size).allows(move.material)
  claim is_real(move, start.size, strip)

  if start.size == strip.size {
    way = Way { walk: start }
    prove picks_from(way.walk, strip) and makes(way.walk, start.size, move)
  } else {
    longer = start + [move.material]
    rest = strip[longer.size..].map(tile => one_of(tile))
    later_steps_change_no_charge(start, [move.material], start.size)
    later_steps_change_no_charge(longer, rest, start.size)
    carries_by(longer, charge_at(longer, longer.size), strip)
    way = Way { walk: longer + rest }
    prove picks_from(way.walk, strip) and makes(way.walk, start.size, move)
  }
}

// Whether someone could be in this state after `at` tiles.
spec fn could_arrive(state: Progress, at: Int, strip: [Choices], list: [Int]) -> Bool {
  any start: Way {
    arrives(start.walk, state, strip, list) and start.walk.size == at
  }
}

// After `start`, anything that finishes the list from this state gives the whole list.
spec fn arrives(start: [Material], state: Progress, strip: [Choices], list: [Int]) -> Bool {
  carries(start, state.charge, strip) and state.felt <= list.size and every rest: Way {
    sparks_from(0, start + rest.walk) == list[..state.felt] + sparks_from(state.charge, rest.walk)
  }
}

proof fn fitting_moves_are_real(states: [Progress], at: Int, strip: [Choices], list: [Int]) {
  require 0 <= at <= strip.size
  require every state in states { could_arrive(state, at, strip, list) }
  claim every state in states {
    every material in Material.all {
      if column_of(strip, at).allows(material) {
        is_real_if_it_fits(state, material, at, strip, list)
      }
    }
  } by {
    prove every start: Way {
      if arrives(start.walk, state, strip, list) and start.walk.size == at {
        is_real_if_it_fits(state, material, at, strip, list)
      }
    } by {
      go_on(start.walk, state, material, strip, list)
    }
  }
}

spec fn is_real_if_it_fits(
  state: Progress,
  material: Material,
  at: Int,
  strip: [Choices],
  list: [Int],
) -> Bool {
  require 0 <= at <= strip.size

  next = state.after(material, list) else return true
  fits = could_fit(Move { from: state.charge, material }, at, strip, list)
  if at == strip.size { return fits or not has_ending(next, [], list) }
  could_arrive(next, at + 1, strip, list) and (fits or not has_ending(next, strip[at + 1..], list))
}

proof fn go_on(
  start: [Material],
  state: Progress,
  material: Material,
  strip: [Choices],
  list: [Int],
) {
  require arrives(start, state, strip, list) and column_of(strip, start.size).allows(material)
  claim is_real_if_it_fits(state, material, start.size, strip, list)

  next = state.after(material, list) else return
  if start.size == strip.size { return }

  longer = start + [material]
  arrives_a_step_later(start, state, material, next, strip, list)
  if has_ending(next, strip[longer.size..], list) {
    completion.no_ending_is_made_up(next, strip[longer.size..], list)
  }
}

proof fn arrives_a_step_later(
  start: [Material],
  state: Progress,
  material: Material,
  next: Progress,
  strip: [Choices],
  list: [Int],
) {
  require arrives(start, state, strip, list) and state.after(material, list) == some(next)
  require start.size < strip.size and strip[start.size].allows(material)
  claim arrives(start + [material], next, strip, list)

  later_steps_change_no_charge(start, [material], start.size)
  prove every rest: Way {
    sparks_from(0, start + [material] + rest.walk)
      == list[..next.felt] + sparks_from(next.charge, rest.walk)
  } by {
    spec whole = Way { walk: [material] + rest.walk }
    prove start + [material] + rest.walk == start + whole.walk
    prove sparks_from(0, start + whole.walk)
      == list[..state.felt] + sparks_from(state.charge, whole.walk)
  }
}
