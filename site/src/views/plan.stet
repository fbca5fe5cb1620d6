// The floor plan: the room's tiles, with everyone's route drawn over them.
import ../game { game }
import ../rules/charge { Material }
import ../staff { list_text, who }
import ./flooring { Flooring, flooring_name }
import ./geometry { Point, center_of, route_path, tile_size }
import ./strike { Strike }
import ./walker { Walker }

const corridor_width = 104

pub view Plan(play: game) {
  (width, height) = (play.puzzle.grid.columns * tile_size, play.puzzle.grid.rows * tile_size)
  margins = 2 * corridor_width
  (floor, marks, selected) = (play.board.floor, play.marks, play.selection.tile)

  <svg
    class="plan"
    class.solved={play.is_solved}
    class.marking={play.pencil.is_on}
    viewBox="{-corridor_width} {-corridor_width} {width + margins} {height + margins}"
    role="group"
    aria-label="Floor plan"
  >
    <rect class="wall" x="-5" y="-5" width={width + 10} height={height + 10} rx="6"/>
    for tile, material in floor key tile {
      <Tile
        play={play}
        tile={tile}
        material={material}
        struck={marks.shown_on(floor, tile)}
        is_selected={tile == selected}
      />
    }
    <Cursor at={center_of(play.puzzle.grid.spot_of(selected))}/>
    for person in play.puzzle.people() { <Trail play={play} person={person}/> }
    for walk in play.walkers.walks {
      <Walker puzzle={play.puzzle} walk={walk} on.finish={play.walkers.finish(walk.id)}/>
    }
  </svg>
}

// It's handed what it shows, so that a move redraws only the tiles that it changes.
view Tile(play: game, tile: Int, material: Material?, struck: [Material], is_selected: Bool) {
  name = play.puzzle.grid.name_of(tile)
  label = "{name}, {flooring_name(material)}{marks_text(struck)}"

  <g transform="translate({center_of(play.puzzle.grid.spot_of(tile)).text()})">
    if play.puzzle.is_unknown(tile) {
      <g
        id="tile-{tile}"
        class="tile unknown"
        role="button"
        aria-label={label}
        aria-current={if is_selected { "true" }}
        tabindex={if is_selected { 0 } else { -1 }}
        on.click={play.selection.select(tile)}
        on.keydown.enter={play.selection.select(tile)}
      >
        <Patch name={name} material={material} key={material}/>
        for crossed in struck {
          <g transform="translate({corner_for(crossed)})"><Strike material={crossed}/></g>
        }
      </g>
    } else {
      <g class="tile" role="img" aria-label={label}><Flooring material={material}/></g>
    }
    <rect class="seam" x="-50" y="-50" width="100" height="100"/>
  </g>
}

fn marks_text(struck: [Material]) -> Text {
  if struck.is_empty() { return "" }
  ", {struck.map(material => material.name).join(" and ")} struck off"
}

// Routes leave a tile's corners clear, and its name has the fourth.
table corner_for(material: Material) -> Str {
  :carpet => "27 -27"
  :wood   => "-27 27"
  :metal  => "27 27"
}

// A tile that's the player's to lay. Its name is what tells it from a given one.
view Patch(name: Str, material: Material?) {
  <g class.laid={material is not none}><Flooring material={material}/></g>
  <rect class="sticker" x="-43" y="-43" width="32" height="22" rx="7"/>
  <text x="-27" y="-32">{name}</text>
}

view Cursor(at: Point) {
  <rect
    class="cursor"
    x="-48"
    y="-48"
    width="96"
    height="96"
    rx="9"
    transform="translate({at.text()})"
  />
}

// A person, their route and their door.
view Trail(play: game, person: Int) {
  route = play.puzzle.routes[person]
  path = route_path(play.puzzle.grid, route)

  <g
    class="trail {play.standings[person].name}"
    class.shown={play.selection.people.has(person)}
    style.color={who(person).color}
  >
    <path class="casing" d={path}/>
    <path class="line" d={path}/>
    <g
      class="door"
      transform="translate({center_of(route.door).text()})"
      role="presentation"
      aria-hidden="true"
      on.click={play.selection.follow(person)}
    >
      <rect x="-20" y="-30" width="40" height="60" rx="4"/>
      <text x="-3" y="-11">{who(person).initial()}</text>
      <circle cx="9" cy="8" r="6"/>
    </g>
    <Witness play={play} person={person}/>
  </g>
}

view Witness(play: game, person: Int) {
  start = play.puzzle.routes[person].start
  sparks = play.puzzle.lists[person]
  standing = play.standings[person]

  <g
    class="person"
    transform="translate({center_of(start).text()})"
    role="button"
    tabindex="0"
    aria-label="{who(person).label} felt {list_text(sparks)}: {standing.name}"
    on.click={play.selection.follow(person)}
    on.keydown.enter={play.selection.follow(person)}
    on.keydown.space.prevent={play.selection.follow(person)}
  >
    <circle r="23"/>
    <text>{who(person).initial()}</text>
    <ListTag sparks={sparks} is_above={start.row < 0}/>
    if standing != :open {
      <g class="verdict" transform="translate(22 {if start.row < 0 { 15 } else { -15 }})">
        <circle r="12"/>
        <path d={if standing == :explained { "M-5 0l4 4 6-8" } else { "M-4-4l8 8m0-8l-8 8" }}/>
      </g>
    }
  </g>
}

view ListTag(sparks: [Int], is_above: Bool) {
  width = 12 + 21 * sparks.size

  <g class="tag" transform="translate(0 {if is_above { -37 } else { 37 }})">
    <rect x={-width / 2} y="-14" width={width} height="28" rx="14"/>
    <text>{list_text(sparks, separator: "·")}</text>
  </g>
}
