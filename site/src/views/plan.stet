// The floor plan: the room's tiles, with everyone's route drawn over them.
import ../game { game }
import ../staff { list_text, who }
import ./flooring { Flooring }
import ./geometry { center_of, route_path, tile_size }

const corridor_width = 104

pub view Plan(play: game) {
  (width, height) = (play.puzzle.grid.columns * tile_size, play.puzzle.grid.rows * tile_size)
  margins = 2 * corridor_width

  <svg
    class="plan"
    viewBox="{-corridor_width} {-corridor_width} {width + margins} {height + margins}"
    role="group"
    aria-label="Floor plan"
  >
    <rect class="wall" x="-5" y="-5" width={width + 10} height={height + 10} rx="6"/>
    for tile in 0..play.board.floor.size { <Tile play={play} tile={tile}/> }
    for person in play.puzzle.people() { <Trail play={play} person={person}/> }
  </svg>
}

view Tile(play: game, tile: Int) {
  <g class="tile" transform="translate({center_of(play.puzzle.grid.spot_of(tile)).text()})">
    <Flooring material={play.board.floor[tile]}/>
    <rect class="seam" x="-50" y="-50" width="100" height="100"/>
  </g>
}

// A person, their route and their door.
view Trail(play: game, person: Int) {
  route = play.puzzle.routes[person]
  path = route_path(play.puzzle.grid, route)

  <g class="trail" style.color={who(person).color}>
    <path class="casing" d={path}/>
    <path class="line" d={path}/>
    <g class="door" transform="translate({center_of(route.door).text()})">
      <rect x="-20" y="-30" width="40" height="60" rx="4"/>
      <text x="-3" y="-11">{who(person).initial()}</text>
      <circle cx="9" cy="8" r="6"/>
    </g>
    <g class="person" transform="translate({center_of(route.start).text()})">
      <circle r="23"/>
      <text>{who(person).initial()}</text>
      <ListTag sparks={play.puzzle.lists[person]} is_above={route.start.row < 0}/>
    </g>
  </g>
}

view ListTag(sparks: [Int], is_above: Bool) {
  width = 12 + 21 * sparks.size

  <g class="tag" transform="translate(0 {if is_above { -37 } else { 37 }})">
    <rect x={-width / 2} y="-14" width={width} height="28" rx="14"/>
    <text>{list_text(sparks, separator: "·")}</text>
  </g>
}
