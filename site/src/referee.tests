// What the page should show for a floor. It's worked out from the brief by trying every filling,
// and uses none of the page's rules.
import test_tabs { BrowserTab, css }
import ./playing { flooring, marks_on, of_person, selected }
import ./preferences { Assistance }
import ./rules/charge { Material }
import ./rules/model { fillings }
import ./rules/puzzle { Puzzle }
import ./staff { who }

pub data Referee { puzzle: Puzzle, floor: List<Material?>, marks: List<(Int, Material)> = [] }

// The charge that someone brings to each tile, and then to the doorknob.
fn charges_along(walk: [Material]) -> List<Int> {
  List.filled_by(walk.size + 1, at => {
    since = walk[..at].find_last_where(material => material == :metal) else 0
    walk[since..at].count(material => material == :carpet)
  })
}

fn list_for(walk: [Material]) -> List<Int> {
  var list = List<Int>()
  for at, brought in charges_along(walk) {
    if brought > 0 and (at == walk.size or walk[at] == :metal) { list.push(brought) }
  }

  list
}

pub fn Referee.unknown(self) -> List<Int> {
  List.filled_by(@floor.size, tile => tile).filter(tile => @puzzle.given[tile] is none)
}

pub fn Referee.name_of(self, tile: Int) -> Text { @puzzle.grid.name_of(tile) }

pub fn Referee.selected_in(self, tab: BrowserTab) -> Int {
  name = selected(tab)
  @unknown().first_where(tile => @name_of(tile) == name) else panic("no unknown tile is selected")
}

pub fn Referee.crossers(self, tile: Int) -> List<Int> {
  List
    .filled_by(@puzzle.routes.size, person => person)
    .filter(person => @puzzle.routes[person].tiles.has(tile))
}

pub fn Referee.trying(self, tile: Int, material: Material?) -> Referee {
  var changed = copy self
  changed.floor[tile] = material
  changed
}

// The marks that show on a tile.
pub fn Referee.struck(self, tile: Int) -> List<Material> {
  Material.all.filter(material => @floor[tile] is none and @marks.has((tile, material)))
}

// The gaps that have two materials struck, in reading order.
pub fn Referee.settled(self) -> List<Int> { @unknown().filter(tile => @struck(tile).size == 2) }

fn Referee.initials(self, tile: Int) -> List<Text> {
  @struck(tile).map(material => material.name.first_bytes(1).upper_ascii())
}

fn Referee.walks(self, person: Int) -> List<List<Material>> {
  fillings(@puzzle.routes[person].tiles.map(tile => @floor[tile]))
}

pub fn Referee.is_broken(self, person: Int) -> Bool {
  @walks(person).all(walk => list_for(walk) != @puzzle.lists[person])
}

// The people whose lists could be completed with this tile lifted, but not with this material on
// it.
pub fn Referee.shocked_by(self, tile: Int, material: Material) -> List<Int> {
  (lifted, laid) = (@trying(tile, none), @trying(tile, material))
  @crossers(tile).filter(person => laid.is_broken(person) and not lifted.is_broken(person))
}

pub fn Referee.expect_shown(self, tab: BrowserTab, help: Assistance) {
  @expect_plan(tab)
  tile = @selected_in(tab)
  expect tab.texts(css(".statement h2")).sorted()
    == @crossers(tile).map(person => "{who(person).label}").sorted()
  for person in @crossers(tile) {
    expect tab.texts(of_person(who(person).label, ".sparks li")) == @listed(person)
    @expect_strip(tab, person)
    @expect_chart(tab, person, help)
    @expect_crosses(tab, person, help)
  }

  @expect_palette(tab, tile, help)
}

fn Referee.listed(self, person: Int) -> List<Text> { @puzzle.lists[person].map(spark => "{spark}") }

fn Referee.expect_plan(self, tab: BrowserTab) {
  for tile in @unknown() {
    expect flooring(tab, @name_of(tile)) == (@floor[tile]?.name else "unknown")
    struck = @struck(tile).map(material => material.name).join(" and ")
    if struck.is_empty() { continue }
    expect marks_on(tab, @name_of(tile)) == @initials(tile).join("")
    expect tab.name_of(playing.tile(@name_of(tile))).ends_with(", unknown, {struck} struck off")
  }

  expect tab.count(css(".plan .strike")) == @unknown().sum(tile => @struck(tile).size)

  tags = tab.texts(css(".plan .tag"))
  for person, route in @puzzle.routes {
    is_laid = route.tiles.all(tile => @floor[tile] is not none)
    standing = if @is_broken(person) {
      "impossible"
    } else if is_laid {
      "explained"
    } else {
      "open"
    }

    label = "{who(person).label} felt {@listed(person).join(", ")}: {standing}"
    expect tab.count(css(".trail.{standing} [aria-label='{label}']")) == 1
    expect tags[person] == @listed(person).join("·")
  }
}

// The flooring under a chart is what's laid, and doesn't give the answer away.
fn Referee.expect_strip(self, tab: BrowserTab, person: Int) {
  var swatches = List<Text>(), marks = List<Text>()
  for step, tile in @puzzle.routes[person].tiles {
    material = @floor[tile]?.name else "unknown"
    swatches.push(".step:nth-of-type({step + 1}) [data-material='{material}']")
    for struck in @struck(tile) {
      marks.push(".step:nth-of-type({step + 1}) .strike.{struck.name}")
    }
  }

  expect tab.count(of_person(who(person).label, ".strike")) == marks.size
  for mark in marks { expect tab.count(of_person(who(person).label, mark)) == 1 }
  expect tab.count(of_person(who(person).label, ":is({swatches.join(", ")})")) == swatches.size
}

// Reads back each line, dot and spark, including the doorknob's.
fn Referee.expect_chart(self, tab: BrowserTab, person: Int, help: Assistance) {
  (name, list) = (who(person).label, @puzzle.lists[person])
  var walks = @walks(person)
  for step, tile in @puzzle.routes[person].tiles {
    struck = @struck(tile)
    walks.retain(walk => not struck.has(walk[step]))
  }

  follows_list = help != :expert and not @is_broken(person)
  no_way_fits = follows_list and walks.all(walk => list_for(walk) != list)
  if follows_list and not no_way_fits { walks.retain(walk => list_for(walk) == list) }
  expect tab.has_text(of_person(name, "header"), "No way fits your marks") == no_way_fits

  var columns = List.filled(walks[0].size + 1, Set<(Int, Material)>())
  var highest = list.max() else 1
  for walk in walks {
    for at, brought in charges_along(walk) {
      columns[at].add((brought, walk.get(at) else :metal))
      highest = max(highest, brought)
    }
  }

  scale = Scale { columns: columns.size, highest }
  var lines = List<Text>(), sparks = List<Text>()
  var dots = Set.of([scale.dot(columns.size, 0)])
  for at, steps in columns {
    for (brought, material) in steps {
      style = if steps.size == 1 { ".certain" } else { ".moves:not(.certain)" }
      lines.push("{style} > .{material.name}{scale.line(at, brought, material)}")
      dots.add(scale.dot(at, brought))
      if steps.size == 1 and material == :metal and brought > 0 { sparks.push("{brought}") }
    }
  }

  expect tab.count(of_person(name, ".moves > path")) == lines.size
  expect tab.count(of_person(name, ":is({lines.join(", ")})")) == lines.size
  expect tab.count(of_person(name, ".charges > circle")) == dots.size
  expect tab.count(of_person(name, ".charges > :is({dots.keys().join(", ")})")) == dots.size
  expect tab.texts(of_person(name, ".spark")) == sparks
}

// A chart's columns share the width from 34 to 590, and its charges the height from 112 up to 12.
data Scale { columns: Int, highest: Int }

fn Scale.point(self, edge: Int, level: Int) -> Text {
  x = 34.0 + F64(556 * edge) / F64(@columns)
  y = 112.0 - F64(100 * level) / F64(@highest)
  "{x.round().to_fixed(0)} {y.round().to_fixed(0)}"
}

fn Scale.dot(self, edge: Int, level: Int) -> Text {
  "[cx='{@point(edge, level).replace(" ", "'][cy='")}']"
}

// Selects a step's line by its two ends.
fn Scale.line(self, at: Int, brought: Int, material: Material) -> Text {
  left_with = match material {
    :carpet => brought + 1
    :wood => brought
    :metal => 0
  }

  "[d^='M{@point(at, brought)} '][d$='{@point(at + 1, left_with)}']"
}

fn Referee.expect_crosses(self, tab: BrowserTab, person: Int, help: Assistance) {
  var crosses = 0
  for step, tile in @puzzle.routes[person].tiles {
    if help != :guided or @floor[tile] is not none { continue }
    for material in Material.all {
      if not @trying(tile, material).is_broken(person) { continue }
      cross = ".step:nth-of-type({step + 1}) .{material.name}.ruled-out:not([d$='z'])"
      expect tab.count(of_person(who(person).label, cross)) == 1
      crosses += 1
    }
  }

  expect tab.count(of_person(who(person).label, ".ruled-out")) == crosses
}

fn Referee.expect_palette(self, tab: BrowserTab, tile: Int, help: Assistance) {
  var crossed_off = List<Text>(), captions = List<Text>()
  for material in Material.all {
    names = @shocked_by(tile, material).map(person => who(person).label)
    if help == :guided and not names.is_empty() {
      crossed_off.push(material.label)
      captions.push("not for {names.join(" and ")}")
    } else {
      captions.push(match material {
        :carpet => "adds one charge"
        :wood => "changes nothing"
        :metal => "releases it all"
      })
    }
  }

  expect tab.texts(css(".material.ruled-out b")) == crossed_off
  expect tab.texts(css(".material small")) == captions
  expect tab.texts(css(".material.struck b")) == @struck(tile).map(material => "{material.label}")
}
