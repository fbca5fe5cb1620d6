// These follow one walk that completes the list through the search.
part of outlook

spec fn progress_at(walk: [Material], list: [Int], steps: Int) -> Progress {
  if steps <= 0 or steps > walk.size { return Progress {} }
  progress_at(walk, list, steps - 1).after(walk[steps - 1], list) else Progress {}
}

// The search accepts the walk's step at `at`, and sees that the list can be finished after it.
spec fn goes_on(walk: [Material], strip: [Choices], list: [Int], at: Int) -> Bool {
  (here, next) = (progress_at(walk, list, at), progress_at(walk, list, at + 1))
  0 <= at < min(walk.size, strip.size)
    and here.charge == charge_at(walk, at)
    and here.after(walk[at], list) == some(next)
    and has_ending(next, strip[at + 1..], list)
}

// The search sees that the doorknob finishes the walk's list.
spec fn ends_at_door(walk: [Material], list: [Int]) -> Bool {
  last = progress_at(walk, list, walk.size)
  last.charge == charge_at(walk, walk.size) and has_ending(last.after(:metal, list), [], list)
}

proof fn every_step_goes_on(walk: [Material], strip: [Choices], list: [Int], at: Int) {
  require completes(walk, strip, list) and 0 <= at < walk.size
  claim goes_on(walk, strip, list, at)

  progress_keeps_to_list(walk, list, at)
  completion.step_keeps_to_list(progress_at(walk, list, at), walk[at..], list)
  completion.no_ending_is_missed(
    progress_at(walk, list, at + 1),
    walk[at + 1..],
    strip[at + 1..],
    list,
  )
}

proof fn progress_keeps_to_list(walk: [Material], list: [Int], steps: Int) {
  require sparks_from(0, walk) == list and 0 <= steps <= walk.size

  spec state = progress_at(walk, list, steps)
  claim state.charge == charge_at(walk, steps)
  claim state.felt <= list.size and sparks_from(state.charge, walk[steps..]) == list[state.felt..]

  if steps > 0 {
    progress_keeps_to_list(walk, list, steps - 1)
    completion.step_keeps_to_list(progress_at(walk, list, steps - 1), walk[steps - 1..], list)
  }
}
