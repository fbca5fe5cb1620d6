// These tie the search to the brief's rule, by induction along the route.
part of completion

pub proof fn no_ending_is_missed(state: Progress, walk: [Material], rest: [Choices], list: [Int]) {
  require picks_from(walk, rest)
  require state.felt <= list.size and sparks_from(state.charge, walk) == list[state.felt..]
  claim has_ending(state, rest, list)

  if walk.size > 0 {
    step_keeps_to_list(state, walk, list)
    if state.after(walk[0], list) is some(next) {
      no_ending_is_missed(next, walk[1..], rest[1..], list)
    }
  }
}

pub proof fn step_keeps_to_list(state: Progress, walk: [Material], list: [Int]) {
  require walk.size > 0
  require state.felt <= list.size and sparks_from(state.charge, walk) == list[state.felt..]
  claim state.after(walk[0], list) is some(next)
    and next.felt <= list.size
    and sparks_from(next.charge, walk[1..]) == list[next.felt..]

  charge_is_released(state.charge + 1, walk[1..])
}

// This is why the search can give up on a charge that's larger than the next spark.
proof fn charge_is_released(charge: Int, walk: [Material]) {
  require charge > 0
  claim sparks_from(charge, walk).size > 0 and sparks_from(charge, walk)[0] >= charge

  if walk.size > 0 {
    charge_is_released(charge, walk[1..])
    charge_is_released(charge + 1, walk[1..])
  }
}

pub proof fn no_ending_is_made_up(state: Progress, rest: [Choices], list: [Int]) {
  spec walk = some_ending(state, rest, list)
  claim if has_ending(state, rest, list) {
    picks_from(walk, rest)
      and state.felt <= list.size
      and sparks_from(state.charge, walk) == list[state.felt..]
  }

  if rest.size > 0 and state.after(walk[0], list) is some(next) {
    no_ending_is_made_up(next, rest[1..], list)
  }
}

pub proof fn lifting_breaks_no_list(flooring: [Material?], lifted: [Material?], list: [Int]) {
  require builds_on(flooring, lifted)

  spec strip = unmarked(flooring)
  claim if has_ending(Progress {}, strip, list) { has_ending(Progress {}, unmarked(lifted), list) }

  no_ending_is_made_up(Progress {}, strip, list)
  if has_ending(Progress {}, strip, list) {
    no_ending_is_missed(Progress {}, some_ending(Progress {}, strip, list), unmarked(lifted), list)
  }
}
