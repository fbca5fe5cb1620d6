// Plays random games in two tabs, beside a plain account of what should happen.
import random { Rng }
import test_tabs { BrowserTab, css, open_tab }
import ./playing
import ./preferences { Assistance }
import ./referee { Referee }
import ./rules/building { puzzle_on }
import ./rules/charge { Material }
import ./staff { Person, who }

// `pick` counts through the unknown tiles, and `finish` lays the answer on each of them.
type Step =
  | lay(pick: Int, material: Material)
  | lift(pick: Int)
  | lift_all
  | mark(pick: Int, material: Material)
  | erase_marks
  | ink_in
  | undo
  | redo
  | hint
  | finish
  | play_again
  | choose(Assistance)
  | reload
  | switch_tabs

// Half of the steps lay a tile, so that there's something to undo or to be shocked by.
fn random_step(edit rng: Rng) -> Step {
  pick = rng.below(100)
  match rng.below(24) {
    0 => :lift(pick)
    1 => :lift_all
    2 | 3 => :undo
    4 => :redo
    5 => :hint
    6 => :finish
    7 | 8 => :play_again
    9 => :choose(Assistance.all[rng.below(3)])
    10 => :reload
    11 => :switch_tabs
    else => :lay(pick, Material.all[rng.below(3)])
  }
}

// Half of these steps are a mark's, and fall on a few tiles so that they meet.
fn random_step_with_pencil(edit rng: Rng) -> Step {
  match rng.below(24) {
    0 => :erase_marks
    1..=3 => :hint
    4..=13 => :mark(rng.below(4), Material.all[rng.below(3)])
    else => random_step(edit rng)
  }
}

// A gap is settled by two marks, which seldom meet by chance, so these come in pairs.
fn random_steps_with_ink(edit rng: Rng) -> List<Step> {
  (pick, left) = (rng.below(7), Material.all[rng.below(3)])
  match rng.below(8) {
    0..=2 =>
      Material.all.filter(material => material != left).map(struck => Step.mark(pick, struck))
    3 | 4 => [:ink_in]
    5 => [:undo]
    else => [random_step_with_pencil(edit rng)]
  }
}

// The floor that a hint was about, its tile, and the material to restore if it was about a mark.
data Hinted { floor: List<Material?>, tile: Int, struck: Material? }

// What one tab has to itself.
data Seat {
  tab: BrowserTab,
  past: List<Referee> = [],
  future: List<Referee> = [],
  hinted: Hinted? = none,
  is_pencil_on: Bool = false,
}

data Session {
  referee: Referee,
  here: Seat,
  there: Seat,
  help: Assistance = :classic,
  shocks: Int = 0,
  hints: Int = 0,
  wins: List<Text> = [],
}

fn Seat.forget_moves(edit self) { (@past, @future) = ([], []) }

fn Seat.set_pencil(edit self, is_on: Bool) {
  if @is_pencil_on != is_on { @tab.press("p") }
  @is_pencil_on = is_on
}

fn Seat.shows_hint(self, referee: Referee) -> Bool {
  hinted = @hinted else return false
  hinted.floor == referee.floor
    and (hinted.struck.map(material => referee.marks.has((hinted.tile, material))) else true)
}

fn Session.is_won(self) -> Bool {
  @referee.floor == @referee.puzzle.answer.map(material => some(material))
}

fn Session.play(edit self, step: Step) {
  (tab, unknown) = (@here.tab, @referee.unknown())
  match step {
    :lay(pick, material) => @put(unknown[pick % unknown.size], material)
    :lift(pick) => @put(unknown[pick % unknown.size], none)
    :lift_all => if not @is_won() and @referee.floor != @referee.puzzle.given {
      tab.click("Lift all your tiles")
      @move_to(Referee { ..@referee, floor: @referee.puzzle.given })
    }
    :mark(pick, material) => @mark(unknown[pick % unknown.size], material)
    :erase_marks => if not @is_won() and not @referee.marks.is_empty() {
      tab.click("Erase all marks")
      @move_to(Referee { ..@referee, marks: [] })
    }
    :ink_in => @ink_in()
    :undo => {
      tab.press("ctrl+z")
      earlier = @here.past.pop() else return
      @here.future.push(@referee)
      @show(earlier)
    }
    :redo => {
      tab.press("ctrl+shift+z")
      later = @here.future.pop() else return
      @here.past.push(@referee)
      @show(later)
    }
    :hint => @ask_for_hint()
    :finish => for tile in unknown { @put(tile, @referee.puzzle.answer[tile]) }
    :play_again => if @is_won() {
      tab.click("Play again")
      (@shocks, @hints, @here.hinted, @there.hinted) = (0, 0, none, none)
      @here.is_pencil_on = false
      @show(Referee { puzzle: @referee.puzzle, floor: @referee.puzzle.given })
    }
    :choose(help) => {
      tab.click(help.label)
      @help = help
    }
    :reload => {
      tab.reload()
      @here = Seat { tab }
    }
    :switch_tabs => (@here, @there) = (@there, @here)
  }
}

fn Session.put(edit self, tile: Int, material: Material?) {
  if not @is_won() and material is not none { @here.set_pencil(false) }
  @here.tab.click(playing.tile(@referee.name_of(tile)))
  @here.tab.press(material?.name.first_bytes(1) else "backspace")
  if @is_won() or @referee.floor[tile] == material { return }
  if material is some(laid) and not @referee.shocked_by(tile, laid).is_empty() { @shocks += 1 }
  @move_to(@referee.trying(tile, material))
}

fn Session.mark(edit self, tile: Int, material: Material) {
  if not @is_won() { @here.set_pencil(true) }
  @here.tab.click(playing.tile(@referee.name_of(tile)))
  @here.tab.press(material.name.first_bytes(1))
  if @is_won() { return }

  var marked = copy @referee
  marked.marks.retain(mark => mark != (tile, material))
  if not @referee.marks.has((tile, material)) { marked.marks.push((tile, material)) }
  is_refused = @referee.floor[tile] is not none or marked.struck(tile).size == 3
  expect @here.tab.count(css(".refusal")) == if is_refused { 1 } else { 0 }
  if not is_refused { @move_to(marked) }
}

fn Session.ink_in(edit self) {
  looked_at = @referee.selected_in(@here.tab)
  @here.tab.press("i")
  expect @referee.selected_in(@here.tab) == looked_at

  var inked = copy @referee
  for tile in @referee.settled() {
    left = Material.all.filter(material => not @referee.struck(tile).has(material))[0]
    if not inked.shocked_by(tile, left).is_empty() { @shocks += 1 }
    inked = inked.trying(tile, left)
  }

  if not @referee.settled().is_empty() { @move_to(inked) }
}

fn Session.move_to(edit self, take next: Referee) {
  @here.past.push(@referee)
  @here.future.clear()
  @show(next)
}

fn Session.show(edit self, take next: Referee) {
  @referee = next
  @there.forget_moves()
  if @is_won() {
    @here.forget_moves()
    @wins.push(if @shocks + @hints == 0 { "Flawless" } else { "Solved" })
  }
}

fn named_by_coach(tab: BrowserTab) -> List<Int> {
  said = tab.texts(css(".coach p"))[0]
  Person.all.filter(person => said.contains(person.label)).map(person => Int(person))
}

// Asks twice, and checks that the reasons are true and leave only the answer.
fn Session.ask_for_hint(edit self) {
  (tab, referee) = (@here.tab, @referee)
  looked_at = referee.selected_in(tab)
  tab.press("h")
  if @is_won() { return }
  (nudge, nudged) = (playing.coach(tab), named_by_coach(tab))
  tab.press("h")
  expect named_by_coach(tab) == nudged
  tile = referee.selected_in(tab)

  (said, name, answer) =
    (tab.texts(css(".coach p"))[0], referee.name_of(tile), referee.puzzle.answer)
  mistakes = referee.unknown().filter(at => (referee.floor[at] else answer[at]) != answer[at])
  wrongly_marked = referee.unknown().filter(at => referee.struck(at).has(answer[at]))
  if not @here.shows_hint(referee) {
    @hints += 1
    @here.hinted = Hinted { floor: referee.floor, tile, struck: none }
    if mistakes.is_empty() and not wrongly_marked.is_empty() {
      expect tile == if wrongly_marked.has(looked_at) { looked_at } else { wrongly_marked[0] }
      expect Material.all.all(material => not nudge.contains(material.name))
      @here.hinted = Hinted { floor: referee.floor, tile, struck: answer[tile] }
    }
  }

  expect @here.hinted?.tile == tile
  if @here.hinted?.struck is some(material) {
    expect said == "Restore {material.name} on {name}."
    return
  }

  if not mistakes.is_empty() {
    expect mistakes.has(tile) and said.ends_with("with {name} as it is. Lift it.")
    return
  }

  reasons = said.strip_suffix(". So {name} is {answer[tile].name}.") else panic("the hint is wrong")
  var left = Material.all.filter(material => material != answer[tile])
  for reason in reasons.split_text(", and ") {
    person = referee.crossers(tile).first_where(other => reason.starts_with(who(other).label))
      else panic("the hint names someone who doesn't cross its tile")
    refused = Material.all.filter(material => referee.trying(tile, material).is_broken(person))
    expect reason.ends_with(
      "'s list rules out {refused.map(material => material.name).join(" and ")}"
    )
    left.retain(material => not refused.has(material))
  }

  expect referee.floor[tile] is none and left.is_empty()
}

fn Session.expect_shown(self, seat: Seat) {
  @referee.expect_shown(seat.tab, @help)
  expect seat.tab.is_disabled("Undo") == seat.past.is_empty()
  expect seat.tab.is_disabled("Redo") == seat.future.is_empty()
  expect playing.is_pencil_on(seat.tab) == seat.is_pencil_on
  expect seat.tab.is_disabled("Erase all marks") == (@is_won() or @referee.marks.is_empty())
  settled = @referee.settled().size
  ink = if settled == 0 { "Ink in" } else { "Ink in {settled.with_noun("tile", "tiles")}" }
  expect seat.tab.is_disabled(ink) == (settled == 0)

  // A complaint names everyone whose list is broken, unless a hint has taken its place.
  broken = @referee.puzzle.people().filter(person => @referee.is_broken(person))
  is_hinted = seat.shows_hint(@referee)
  expect seat.tab.count(css(".hinting")) == if is_hinted { 1 } else { 0 }
  if not broken.is_empty() and not is_hinted { expect named_by_coach(seat.tab) == broken }

  (shocks, hints) = (@shocks.with_noun("shock", "shocks"), @hints.with_noun("hint", "hints"))
  to_lay = "{@referee.floor.count(tile => tile is none).with_noun("tile", "tiles")} to lay"
  expect playing.tally(seat.tab) == if @shocks == 0 { to_lay } else { "{to_lay} · {shocks}" }

  summary = if @shocks + @hints == 0 {
    "Flawless: no shocks and no hints."
  } else {
    "It took {shocks} and {hints}."
  }

  expect seat.tab.texts(css(".victory p")).first() == if @is_won() { some(summary) } else { none }
}

fn expect_agreement(number: Int, steps: [Step]) {
  puzzle = puzzle_on(number)
  var session = Session {
    referee: Referee { puzzle, floor: puzzle.given },
    here: Seat { tab: open_tab("/?floor={number}") },
    there: Seat { tab: open_tab("/?floor={number}") },
  }

  for step in steps {
    session.play(step)
    session.expect_shown(session.here)
  }

  session.expect_shown(session.there)
  if not session.wins.is_empty() {
    session.there.tab.click(css("button.floor"))
    best = if session.wins.has("Flawless") { "Flawless" } else { "Solved" }
    expect playing.progress_in_lift(session.there.tab)[number - 1] == best
  }
}

// A game takes some seconds, so there are only a dozen.
test "random games on the first four floors agree with the plain account" with test_tabs {
  set_time_limit(2m)
  seed = each(0..12)
  var rng = random.new(seed), steps = List<Step>()
  for _ in 0..24 { steps.push(random_step(edit rng)) }
  expect_agreement(1 + seed % 4, steps)
}

test "random games with the pencil agree with the plain account" with test_tabs {
  set_time_limit(2m)
  seed = each(0..8)
  var rng = random.new(seed), steps = List<Step>()
  for _ in 0..28 { steps.push(random_step_with_pencil(edit rng)) }
  expect_agreement(1 + seed % 3, steps)
}

test "random games with Ink in agree with the plain account" with test_tabs {
  set_time_limit(2m)
  seed = each(0..6)
  var rng = random.new(seed), steps = List<Step>()
  for _ in 0..20 { steps.append(random_steps_with_ink(edit rng)) }
  expect_agreement(1 + seed % 3, steps)
}

test "a game with every kind of step that involves a mark agrees with the plain account"
    with test_tabs {
  set_time_limit(2m)
  expect_agreement(1, [
    :mark(0, :carpet), :mark(0, :wood), :mark(0, :metal), :mark(2, :wood), :hint, :undo, :hint,
    :redo, :choose(:guided), :lay(0, :wood), :mark(0, :wood), :hint, :lift_all, :switch_tabs, :hint,
    :lay(2, :wood), :erase_marks, :hint, :undo, :reload, :finish, :mark(1, :metal), :play_again,
  ])
}

test "a game in which both tabs ink in agrees with the plain account" with test_tabs {
  set_time_limit(2m)
  expect_agreement(1, [
    :mark(0, :carpet), :mark(0, :metal), :mark(2, :carpet), :mark(2, :metal), :hint, :switch_tabs,
    :ink_in, :undo, :redo, :switch_tabs, :undo, :lift_all, :lay(0, :carpet), :ink_in, :undo,
    :mark(1, :carpet), :mark(1, :wood), :reload, :ink_in, :ink_in, :play_again, :ink_in,
  ])
}

test "three games in a row, with every kind of step, agree with the plain account" with test_tabs {
  set_time_limit(2m)
  expect_agreement(each(1, 3), [
    :choose(:guided), :hint, :lay(0, :metal), :lay(0, :wood), :lay(1, :wood), :hint, :undo, :undo,
    :redo, :lift(0), :hint, :lay(2, :metal), :switch_tabs, :lay(2, :carpet), :lift_all, :reload,
    :finish, :play_again, :finish, :lay(0, :wood), :hint, :switch_tabs, :play_again, :hint, :finish,
  ])
}

test "a new game counts its own hints, whichever tabs ask and in whatever order" with test_tabs {
  set_time_limit(2m)
  var steps: List<Step> = [:hint, :switch_tabs, :hint, :finish, :play_again]
  for _ in 0..3 { steps.push(each(Step.hint, Step.switch_tabs)) }
  expect_agreement(1, steps + [:finish])
}
