// Makes a puzzle from a seed. A random search proposes the floor, and the solver has the last word.
import random { Rng }
import ./charge { Material }
import ./deduction { needs_no_guessing, solve, solves }
import ./grid { Grid }
import ./puzzle { Puzzle, Route, gaps }
import ./wander

const swaps_to_try = 320
const largest_spark = 5
const most_sparks = 4

// Half of a floor is carpet, since it takes a charge to tell wood from metal.
const mix: List<Material> = [:carpet, :wood, :carpet, :metal]

// The room has to be large enough for this many people.
pub fn make_puzzle(seed: Int, grid: Grid, people: Int, most_steps: Int) -> Puzzle {
  claim needs_no_guessing(result)

  // A player who explains every list has found the answer, and not some other floor.
  claim every full: List<Material> {
    if solves(full, result, result.given) { full == result.answer }
  }

  var rng = random.new(seed)
  loop {
    routes = wander.draw_routes(edit rng, grid, people, most_steps)
    draft = first_draft(edit rng, grid, routes)
    made = without_guessing(improve(edit rng, draft))

    // A chart is opened from an unknown tile, so everyone needs one.
    if routes.all(route => route.tiles.any(tile => made.is_unknown(tile))) { return made }
  }
}

// Wherever deduction gets stuck, the tile is given away.
pub fn without_guessing(take draft: Puzzle) -> Puzzle {
  claim needs_no_guessing(result)
  claim every full: List<Material> {
    if solves(full, result, result.given) { full == result.answer }
  }

  var made = draft
  loop {
    stuck = solve(made).floor.find_where(tile => tile is none) else return made
    hidden = gaps(made.given).filter(tile => tile != stuck)
    made = Puzzle(made.grid, made.routes, made.answer, hidden)
  }
}

// A shuffled floor, with every crossing hidden.
fn first_draft(edit rng: Rng, grid: Grid, routes: [Route]) -> Puzzle {
  every_tile = List.filled_by(grid.tile_count(), tile => tile)
  var flooring = every_tile.map(tile => mix[tile % mix.size])
  loop {
    rng.shuffle(edit flooring)
    draft = Puzzle(grid, routes, flooring, every_tile)
    if is_presentable(draft) { return draft }
  }
}

// Swaps tiles at random, and keeps each swap that leaves the puzzle at least as good.
fn improve(edit rng: Rng, take draft: Puzzle) -> Puzzle {
  hidden = gaps(draft.given)
  var best = draft
  var best_merit = merit(best)
  for _ in 0..swaps_to_try {
    tile = rng.choice(hidden) else break
    var flooring = copy best.answer
    flooring.swap(tile, rng.below(flooring.size))
    if flooring == best.answer { continue }
    tried = Puzzle(best.grid, best.routes, flooring, hidden)
    if not is_presentable(tried) { continue }
    tried_merit = merit(tried)
    if tried_merit >= best_merit { (best, best_merit) = (tried, tried_merit) }
  }

  best
}

// A good puzzle has many tiles to deduce, not all of them carpet, and one leads to the next.
fn merit(draft: Puzzle) -> Int {
  solving = solve(draft)
  deduced = gaps(draft.given).filter_map(tile => solving.floor[tile])
  rarest = Material.all.map(material => deduced.count(other => other == material)).min() else 0
  3 * deduced.size + 2 * rarest + 2 * solving.rounds
}

// Every list fits its label and its chart, and ends with a spark at the doorknob.
fn is_presentable(draft: Puzzle) -> Bool {
  draft.lists.all(list => list.size <= most_sparks and list.all(spark => spark <= largest_spark))
    and draft.routes.all(route => reaches_door_charged(route.across(draft.answer)))
}

fn reaches_door_charged(walk: [Material]) -> Bool {
  walk.last_where(material => material != :wood) == some(Material.carpet)
}
