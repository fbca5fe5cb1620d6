// Plays random games in two tabs, beside a plain account of what should happen.
import random { Rng }
import test_tabs { BrowserTab, css, open_tab }
import ./playing
import ./preferences { Assistance }
import ./referee { Referee }
import ./rules/building { puzzle_on }
import ./rules/charge { Material }
import ./staff { Person, who }

// `pick` counts through the unknown tiles, and `finish` lays the answer on each of them.
type Step =
  | lay(pick: Int, material: Material)
  | lift(pick: Int)
  | lift_all
  | mark(pick: Int, material: Material)
  | erase_marks
  | ink_in
  | undo
  | redo
  | hint
  | finish
  | play_again
  | choose(Assistance)
  | reload
  | switch_tabs

// How many draws in 100 are of each kind, in the three sorts of random game.
table Draw    | plain: Int | with_pencil: Int | with_ink: Int {
  lay         | 47         | 16               | 5
  lift        | 4          | 2                | 1
  lift_all    | 4          | 2                | 1
  mark        | 0          | 44               | 9
  settle      | 0          | 0                | 36
  erase_marks | 0          | 4                | 1
  ink_in      | 0          | 0                | 24
  undo        | 8          | 3                | 13
  redo        | 3          | 2                | 1
  retrace     | 4          | 1                | 1
  hint        | 4          | 14               | 3
  finish      | 6          | 3                | 1
  play_again  | 8          | 3                | 1
  choose      | 4          | 2                | 1
  reload      | 4          | 2                | 1
  switch_tabs | 4          | 2                | 1
}

fn random_game(seed: Int, draws: Int, share: fn(Draw) -> Int) -> List<Step> {
  hat = Draw.all.flat_map(draw => List.filled(share(draw), draw))
  expect hat.size == 100
  var rng = random.new(seed), steps = List<Step>()
  for _ in 0..draws { steps.append(steps_for(hat[rng.below(hat.size)], edit rng)) }
  steps
}

fn steps_for(draw: Draw, edit rng: Rng) -> List<Step> {
  material = Material.all[rng.below(3)]
  match draw {
    :lay => [:lay(rng.below(100), material)]
    :lift => [:lift(rng.below(100))]
    :lift_all => [:lift_all]

    // Marks fall on a few tiles, so that they meet.
    :mark => [:mark(rng.below(4), material)]

    // A gap is settled by two marks, which seldom meet by chance, so these come as a pair.
    :settle => {
      pick = rng.below(7)
      Material.all.filter(other => other != material).map(struck => Step.mark(pick, struck))
    }
    :erase_marks => [:erase_marks]
    :ink_in => [:ink_in]
    :undo => [:undo]
    :redo => [:redo]

    // Redo seldom comes just after Undo by chance, either.
    :retrace => [:undo, :redo]
    :hint => [:hint]
    :finish => [:finish]
    :play_again => [:play_again]
    :choose => [:choose(Assistance.all[rng.below(3)])]
    :reload => [:reload]
    :switch_tabs => [:switch_tabs]
  }
}

// The floor that a hint was about, its tile, and the material to restore if it was about a mark.
data Hinted { floor: List<Material?>, tile: Int, struck: Material? }

// What one tab has to itself.
data Seat {
  tab: BrowserTab,
  past: List<Referee> = [],
  future: List<Referee> = [],
  hinted: Hinted? = none,
  is_pencil_on: Bool = false,
}

data Session {
  referee: Referee,
  here: Seat,
  there: Seat,
  help: Assistance = :classic,
  shocks: Int = 0,
  hints: Int = 0,
  wins: List<Text> = [],
}

fn Seat.forget_moves(edit self) { (@past, @future) = ([], []) }

fn Seat.set_pencil(edit self, is_on: Bool) {
  if @is_pencil_on != is_on { @tab.press("p") }
  @is_pencil_on = is_on
}

fn Seat.shows_hint(self, referee: Referee) -> Bool {
  hinted = @hinted else return false
  hinted.floor == referee.floor
    and (hinted.struck.map(material => referee.marks.has((hinted.tile, material))) else true)
}

fn Session.is_won(self) -> Bool {
  @referee.floor == @referee.puzzle.answer.map(material => some(material))
}

fn Session.play(edit self, step: Step) {
  (tab, unknown) = (@here.tab, @referee.unknown())
  match step {
    :lay(pick, material) => @put(unknown[pick % unknown.size], material)
    :lift(pick) => @put(unknown[pick % unknown.size], none)
    :lift_all => if not @is_won() and @referee.floor != @referee.puzzle.given {
      tab.click("Lift all your tiles")
      @move_to(Referee { ..@referee, floor: @referee.puzzle.given })
    }
    :mark(pick, material) => @mark(unknown[pick % unknown.size], material)
    :erase_marks => if not @is_won() and not @referee.marks.is_empty() {
      tab.click("Erase all marks")
      @move_to(Referee { ..@referee, marks: [] })
    }
    :ink_in => @ink_in()
    :undo => {
      tab.press("ctrl+z")
      earlier = @here.past.pop() else return
      @here.future.push(@referee)
      @show(earlier)
    }
    :redo => {
      tab.press("ctrl+shift+z")
      later = @here.future.pop() else return
      @here.past.push(@referee)
      @show(later)
    }
    :hint => @ask_for_hint()
    :finish => for tile in unknown { @put(tile, @referee.puzzle.answer[tile]) }
    :play_again => if @is_won() {
      tab.click("Play again")
      (@shocks, @hints, @here.hinted, @there.hinted) = (0, 0, none, none)
      @here.is_pencil_on = false
      @show(Referee { puzzle: @referee.puzzle, floor: @referee.puzzle.given })
    }
    :choose(help) => {
      tab.click(help.label)
      @help = help
    }
    :reload => {
      tab.reload()
      @here = Seat { tab }
    }
    :switch_tabs => (@here, @there) = (@there, @here)
  }
}

fn Session.put(edit self, tile: Int, material: Material?) {
  if not @is_won() and material is not none { @here.set_pencil(false) }
  @here.tab.click(playing.tile(@referee.name_of(tile)))
  @here.tab.press(material?.name.first_bytes(1) else "backspace")
  if @is_won() or @referee.floor[tile] == material { return }
  if material is some(laid) and not @referee.shocked_by(tile, laid).is_empty() { @shocks += 1 }
  @move_to(@referee.trying(tile, material))
}

fn Session.mark(edit self, tile: Int, material: Material) {
  if not @is_won() { @here.set_pencil(true) }
  @here.tab.click(playing.tile(@referee.name_of(tile)))
  @here.tab.press(material.name.first_bytes(1))
  if @is_won() { return }

  var marked = copy @referee
  marked.marks.retain(mark => mark != (tile, material))
  if not @referee.marks.has((tile, material)) { marked.marks.push((tile, material)) }
  is_refused = @referee.floor[tile] is not none or marked.struck(tile).size == 3
  expect @here.tab.count(css(".refusal")) == if is_refused { 1 } else { 0 }
  if not is_refused { @move_to(marked) }
}

fn Session.ink_in(edit self) {
  looked_at = @referee.selected_in(@here.tab)
  @here.tab.press("i")
  expect @referee.selected_in(@here.tab) == looked_at

  var inked = copy @referee
  for tile in @referee.settled() {
    left = Material.all.filter(material => not @referee.struck(tile).has(material))[0]
    if not inked.shocked_by(tile, left).is_empty() { @shocks += 1 }
    inked = inked.trying(tile, left)
  }

  if not @referee.settled().is_empty() { @move_to(inked) }
}

fn Session.move_to(edit self, take next: Referee) {
  @here.past.push(@referee)
  @here.future.clear()
  @show(next)
}

fn Session.show(edit self, take next: Referee) {
  @referee = next
  @there.forget_moves()
  if @is_won() {
    @here.forget_moves()
    @wins.push(if @shocks + @hints == 0 { "Flawless" } else { "Solved" })
  }
}

fn named_in(words: Str) -> List<Int> {
  Person.all.filter(person => words.contains(person.label)).map(person => Int(person))
}

fn wrong_tiles(referee: Referee) -> List<Int> {
  answer = referee.puzzle.answer
  referee.unknown().filter(tile => (referee.floor[tile] else answer[tile]) != answer[tile])
}

fn wrongly_marked(referee: Referee) -> List<Int> {
  referee.unknown().filter(tile => referee.struck(tile).has(referee.puzzle.answer[tile]))
}

// Asks twice. That counts as one hint, or as none if it was showing already.
fn Session.ask_for_hint(edit self) {
  tab = @here.tab
  looked_at = @referee.selected_in(tab)
  tab.press("h")
  if @is_won() { return }
  nudge = playing.coach(tab)
  tab.press("h")
  (said, tile) = (playing.coach(tab), @referee.selected_in(tab))
  expect named_in(said) == named_in(nudge)

  if not @here.shows_hint(@referee) {
    @hints += 1
    @here.hinted = expect_new_hint(@referee, looked_at, tile, nudge)
  }

  expect @here.hinted?.tile == tile
  if @here.hinted?.struck is some(material) {
    expect said == "Restore {material.name} on {@referee.name_of(tile)}."
  } else if not wrong_tiles(@referee).is_empty() {
    expect_told_to_lift(@referee, tile, said)
  } else {
    expect_true_reasons(@referee, tile, said)
  }
}

// If no tile is wrong, a new hint is about a wrong mark, and doesn't yet name its material.
fn expect_new_hint(referee: Referee, looked_at: Int, tile: Int, nudge: Str) -> Hinted {
  marked = wrongly_marked(referee)
  if marked.is_empty() or not wrong_tiles(referee).is_empty() {
    return Hinted { floor: referee.floor, tile, struck: none }
  }

  expect tile == if marked.has(looked_at) { looked_at } else { marked[0] }
  expect Material.all.all(material => not nudge.contains(material.name))
  Hinted { floor: referee.floor, tile, struck: referee.puzzle.answer[tile] }
}

fn expect_told_to_lift(referee: Referee, tile: Int, said: Str) {
  expect wrong_tiles(referee).has(tile)
  expect said.ends_with("with {referee.name_of(tile)} as it is. Lift it.")
}

// Each reason is true, and together they leave only the answer.
fn expect_true_reasons(referee: Referee, tile: Int, said: Str) {
  (name, answer) = (referee.name_of(tile), referee.puzzle.answer[tile])
  reasons = said.strip_suffix(". So {name} is {answer.name}.") else panic("the hint is wrong")
  var left = Material.all.filter(material => material != answer)
  for reason in reasons.split_text(", and ") {
    person = referee.crossers(tile).first_where(other => reason.starts_with(who(other).label))
      else panic("the hint names someone who doesn't cross its tile")
    refused = Material.all.filter(material => referee.trying(tile, material).is_broken(person))
    expect reason.ends_with(
      "'s list rules out {refused.map(material => material.name).join(" and ")}"
    )
    left.retain(material => not refused.has(material))
  }

  expect referee.floor[tile] is none and left.is_empty()
}

fn Session.expect_shown(self, seat: Seat) {
  @referee.expect_shown(seat.tab, @help)
  expect seat.tab.is_disabled("Undo") == seat.past.is_empty()
  expect seat.tab.is_disabled("Redo") == seat.future.is_empty()
  expect playing.is_pencil_on(seat.tab) == seat.is_pencil_on
  expect seat.tab.is_disabled("Erase all marks") == (@is_won() or @referee.marks.is_empty())
  settled = @referee.settled().size
  ink = if settled == 0 { "Ink in" } else { "Ink in {settled.with_noun("tile", "tiles")}" }
  expect seat.tab.is_disabled(ink) == (settled == 0)

  // A complaint names everyone whose list is broken, unless a hint has taken its place.
  broken = @referee.puzzle.people().filter(person => @referee.is_broken(person))
  is_hinted = seat.shows_hint(@referee)
  expect seat.tab.count(css(".hinting")) == if is_hinted { 1 } else { 0 }
  if not broken.is_empty() and not is_hinted { expect named_in(playing.coach(seat.tab)) == broken }

  (shocks, hints) = (@shocks.with_noun("shock", "shocks"), @hints.with_noun("hint", "hints"))
  to_lay = "{@referee.floor.count(tile => tile is none).with_noun("tile", "tiles")} to lay"
  expect playing.tally(seat.tab) == if @shocks == 0 { to_lay } else { "{to_lay} · {shocks}" }

  summary = if @shocks + @hints == 0 {
    "Flawless: no shocks and no hints."
  } else {
    "It took {shocks} and {hints}."
  }

  expect seat.tab.texts(css(".victory p")).first() == if @is_won() { some(summary) } else { none }
}

fn expect_agreement(number: Int, steps: [Step]) {
  puzzle = puzzle_on(number)
  var session = Session {
    referee: Referee { puzzle, floor: puzzle.given },
    here: Seat { tab: open_tab("/?floor={number}") },
    there: Seat { tab: open_tab("/?floor={number}") },
  }

  for step in steps {
    session.play(step)
    session.expect_shown(session.here)
  }

  session.expect_shown(session.there)
  if not session.wins.is_empty() {
    session.there.tab.click(css("button.floor"))
    best = if session.wins.has("Flawless") { "Flawless" } else { "Solved" }
    expect playing.progress_in_lift(session.there.tab)[number - 1] == best
  }
}

// A game takes some seconds, so there are only a dozen.
test "random games on the first four floors agree with the plain account" with test_tabs {
  set_time_limit(2m)
  seed = each(0..12)
  expect_agreement(1 + seed % 4, random_game(seed, 28, draw => draw.plain))
}

test "random games with the pencil agree with the plain account" with test_tabs {
  set_time_limit(2m)
  seed = each(0..8)
  expect_agreement(1 + seed % 3, random_game(seed, 34, draw => draw.with_pencil))
}

test "random games with Ink in agree with the plain account" with test_tabs {
  set_time_limit(2m)
  seed = each(0..6)
  expect_agreement(1 + seed % 3, random_game(seed, 28, draw => draw.with_ink))
}

test "a game with every kind of step that involves a mark agrees with the plain account"
    with test_tabs {
  set_time_limit(2m)
  expect_agreement(1, [
    :mark(0, :carpet), :mark(0, :wood), :mark(0, :metal), :mark(2, :wood), :hint, :undo, :hint,
    :redo, :choose(:guided), :lay(0, :wood), :mark(0, :wood), :hint, :lift_all, :switch_tabs, :hint,
    :lay(2, :wood), :erase_marks, :hint, :undo, :reload, :finish, :mark(1, :metal), :play_again,
  ])
}

test "a game in which both tabs ink in agrees with the plain account" with test_tabs {
  set_time_limit(2m)
  expect_agreement(1, [
    :mark(0, :carpet), :mark(0, :metal), :mark(2, :carpet), :mark(2, :metal), :hint, :switch_tabs,
    :ink_in, :undo, :redo, :switch_tabs, :undo, :lift_all, :lay(0, :carpet), :ink_in, :undo,
    :mark(1, :carpet), :mark(1, :wood), :reload, :ink_in, :ink_in, :play_again, :ink_in,
  ])
}

test "four games in a row, with every kind of step, agree with the plain account" with test_tabs {
  set_time_limit(2m)
  expect_agreement(each(1, 3), [
    :choose(:guided), :hint, :lay(0, :metal), :lay(0, :wood), :lay(1, :wood), :hint, :undo, :undo,
    :redo, :lift(0), :hint, :lay(2, :metal), :switch_tabs, :lay(2, :carpet), :lift_all, :reload,
    :finish, :play_again, :finish, :lay(0, :wood), :hint, :switch_tabs, :play_again, :hint, :finish,
    :play_again, :mark(1, :wood), :erase_marks, :mark(0, :wood), :mark(0, :metal), :ink_in, :finish,
  ])
}

test "a new game counts its own hints, whichever tabs ask and in whatever order" with test_tabs {
  set_time_limit(2m)
  var steps: List<Step> = [:hint, :switch_tabs, :hint, :finish, :play_again]
  for _ in 0..3 { steps.push(each(Step.hint, Step.switch_tabs)) }
  expect_agreement(1, steps + [:finish])
}
