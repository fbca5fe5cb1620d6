// Whether a route that has gaps in it can still give its list of sparks.
//
// A strip has the choices for each tile along one route. There are too many ways to pick from them
// to try them all, but only a few states that a walker can be in, so the search follows those.
import ./charge { Material, builds_on, fills, sparks_from }
import ./choices { Choices, picks_from }

part completion_lemmas

// How many of the listed sparks someone has felt, and the charge that they've gathered since.
pub data Progress { felt: Size = 0, charge: Int = 0 } where charge >= 0

// Whether filling the strip in as `walk` gives exactly this list.
pub spec fn completes(walk: [Material], strip: [Choices], list: [Int]) -> Bool {
  picks_from(walk, strip) and sparks_from(0, walk) == list
}

// Takes one step. Returns none if the step already disagrees with the list.
pub fn Progress.after(self, material: Material, list: [Int]) -> Progress? {
  if material == :wood or (material == :metal and @charge == 0) { return self }
  next_spark = try list.get(@felt)
  match material {
    :carpet if @charge < next_spark => Progress { felt: @felt, charge: @charge + 1 }
    :metal if @charge == next_spark => Progress { felt: @felt + 1, charge: 0 }
    else => none
  }
}

// Whether touching the doorknob now would finish the list.
fn Progress.ends(self, list: [Int]) -> Bool {
  if @charge == 0 { return @felt == list.size }
  @felt == list.size - 1 and list[@felt] == @charge
}

// Every state that one step onto `tile` can lead to, without repeats.
pub fn step_all(states: [Progress], tile: Choices, list: [Int]) -> List<Progress> {
  claim every state in states {
    every material in Material.all {
      if tile.allows(material) and state.after(material, list) is some(next) { result.has(next) }
    }
  }

  claim every next in result {
    any state in states { leads_to(state, tile, next, list) }
  }

  var reached = List<Progress>()
  for material in Material.all {
    if not tile.allows(material) { continue }
    for state in states {
      if state.after(material, list) is some(next) and not reached.has(next) { reached.push(next) }
    }
  }

  reached
}

// Whether someone who has got this far can finish the list on the rest of their route.
pub fn Progress.can_finish(self, rest: [Choices], list: [Int]) -> Bool {
  claim result == has_ending(self, rest, list)

  var states: List<Progress> = [self]
  for at, tile in rest {
    invariant has_ending(self, rest, list)
      == any state in states { has_ending(state, rest[at..], list) }

    states = step_all(states, tile, list)
    if states.is_empty() { return false }
  }

  states.any(state => state.ends(list))
}

// Whether some pick from each tile's choices gives the list.
pub fn has_a_way(strip: [Choices], list: [Int]) -> Bool {
  claim result == has_ending(Progress {}, strip, list)

  // It says no only if there's no way, and yes only if there is one.
  claim if not result {
    every walk: List<Material> { not completes(walk, strip, list) }
  }

  claim if result {
    completes(some_ending(Progress {}, strip, list), strip, list)
  }

  prove every walk: List<Material> {
    if completes(walk, strip, list) { has_ending(Progress {}, strip, list) }
  } by {
    no_ending_is_missed(Progress {}, walk, strip, list)
  }

  proof no_ending_is_made_up(Progress {}, strip, list)
  Progress {}.can_finish(strip, list)
}

// The same question for the flooring alone, which has none for each gap.
pub fn can_complete(flooring: [Material?], list: [Int]) -> Bool {
  spec strip = unmarked(flooring)
  claim result == has_ending(Progress {}, strip, list)
  claim if not result {
    every walk: List<Material> { not (fills(walk, flooring) and sparks_from(0, walk) == list) }
  }

  spec found = some_ending(Progress {}, strip, list)
  claim if result { fills(found, flooring) and sparks_from(0, found) == list }

  has_a_way(flooring.map(tile => Choices(tile)), list)
}

pub spec fn unmarked(flooring: [Material?]) -> [Choices] { flooring.map(tile => Choices(tile)) }

pub spec fn leads_to(state: Progress, tile: Choices, next: Progress, list: [Int]) -> Bool {
  any material in Material.all {
    tile.allows(material) and state.after(material, list) == some(next)
  }
}

// The search, written as a plain recursion.
pub spec fn has_ending(state: Progress?, rest: [Choices], list: [Int]) -> Bool {
  here = state else return false
  if rest.is_empty() { return here.ends(list) }
  (rest[0].allows(:carpet) and has_ending(here.after(:carpet, list), rest[1..], list))
    or (rest[0].allows(:wood) and has_ending(here.after(:wood, list), rest[1..], list))
    or (rest[0].allows(:metal) and has_ending(here.after(:metal, list), rest[1..], list))
}

// One way to fill in the rest, which finishes the list if any way does.
pub spec fn some_ending(state: Progress?, rest: [Choices], list: [Int]) -> [Material] {
  here = state else return []
  if rest.is_empty() { return [] }
  material = if rest[0].allows(:carpet) and has_ending(here.after(:carpet, list), rest[1..], list) {
    Material.carpet
  } else if rest[0].allows(:wood) and has_ending(here.after(:wood, list), rest[1..], list) {
    Material.wood
  } else {
    Material.metal
  }

  [material] + some_ending(here.after(material, list), rest[1..], list)
}
