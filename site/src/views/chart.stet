// One person's list, and a chart of the charge that they could have had at each step.
import icons { Icon }
import ../game { game }
import ../preferences
import ../rules/charge { Material }
import ../rules/charting { chart_for }
import ../rules/outlook { Move, charges_after }
import ../staff { list_text, who }
import ./flooring { Flooring }
import ./geometry { starburst }
import ./plot { Plot, baseline, chart_width }
import ./strike { Strike }

const strip_middle = baseline + 34.0

pub view Statement(play: game, person: Int) {
  live charting = chart_for(play.board, play.marks, person, preferences.assistance != :expert)

  standing = play.standings[person]

  <section
    class="statement {standing.name}"
    aria-label="{who(person).label}'s route"
    style.color={who(person).color}
  >
    <header>
      <h2>{who(person).label}</h2>
      <span class="felt">"felt"</span>
      <ol class="sparks">
        for at, spark in play.puzzle.lists[person] key at {
          <li><Icon name={icons.zap}/>"{spark}"</li>
        }
      </ol>
      <span class="standing">
        match standing {
          :open => ""
          :explained => "Explained"
          :impossible => "Impossible"
        }
      </span>
      <span class="no-way" role="status">
        if @charting.no_way_fits { "No way fits your marks" }
      </span>
      <WalkButton play={play} person={person}/>
    </header>
    <Chart play={play} person={person} steps={@charting.columns}/>
  </section>
}

view WalkButton(play: game, person: Int) {
  strip = play.board.strip(person)

  <button
    class="ghost small"
    aria-label="Walk {who(person).label}'s route"
    data-tip="Walk as far as the floor is laid"
    disabled={strip[0] is none}
    on.click={play.walkers.send(person, strip)}
  >
    <Icon name={icons.footprints}/><span class="wide-only">"Walk"</span>
  </button>
}

view Chart(play: game, person: Int, steps: [List<Move>]) {
  live length = play.puzzle.routes[person].tiles.size
  live layout = Plot(steps, play.puzzle.lists[person])

  <svg
    class="chart"
    viewBox="0 0 {chart_width} {strip_middle + 42.0}"
    role="img"
    aria-label={describe(steps[..@length])}
  >
    for step in 0..@length {
      <Step play={play} person={person} step={step} layout={@layout}/>
    }
    <Doorknob x={@layout.x(F64(@length) + 0.5)}/>
    <Axis layout={@layout}/>
    for column in 0..@layout.columns.size { <Moves layout={@layout} column={column}/> }
    <Charges layout={@layout}/>
  </svg>
}

fn describe(steps: [List<Move>]) -> Text {
  choices = steps.map(moves => list_text(charges_after(moves), separator: " or "))
  "Possible charge after each step: {choices.join(", ")}"
}

view Axis(layout: Plot) {
  <g class="axis">
    <text transform="translate(6 {baseline - 50.0}) rotate(-90)">"charge"</text>
    for charge in 0..=layout.highest {
      <path d="M{layout.x(0.0)} {layout.y(charge)} H{layout.x(F64(layout.columns.size))}"/>
      if layout.has_label(charge) {
        <text class="level" x="23" y={layout.y(charge)}>"{charge}"</text>
      }
    }
  </g>
}

// A tile's column. Clicking it is a shortcut for selecting that tile on the plan.
view Step(play: game, person: Int, step: Int, layout: Plot) {
  tile = play.puzzle.routes[person].tiles[step]
  material = play.board.floor[tile]
  struck = play.marks.shown_on(play.board.floor, tile)
  width = layout.column_width() - 2.0

  <g
    class="step"
    class.unknown={play.puzzle.is_unknown(tile)}
    class.selected={play.selection.tile == tile}
    transform="translate({layout.x(F64(step) + 0.5)} {strip_middle})"
    role="presentation"
    on.click={play.selection.select(tile)}
  >
    <rect
      class="band"
      x={-width / 2.0}
      y={-strip_middle}
      width={width}
      height={strip_middle + 42.0}
      rx="7"
    />
    <g transform="scale(0.38)"><Flooring material={material}/></g>
    if play.puzzle.is_unknown(tile) {
      <text y={if struck.is_empty() { 0 } else { -10 }}>
        {play.puzzle.grid.name_of(tile)}
      </text>
    }
    for at, crossed in struck key crossed {
      <g transform="translate({20 * at - 10 * (struck.size - 1)} 11) scale(0.5)">
        <Strike material={crossed}/>
      </g>
    }
    if material is none and preferences.assistance == :guided {
      <Options play={play} person={person} tile={tile}/>
    }
  </g>
}

// A square for each material that this person's list allows on a tile, and a cross for the others.
view Options(play: game, person: Int, tile: Int) {
  for material in Material.all {
    is_ruled_out = play.board.rules_out(person, tile, material)
    <path
      class="option {material.name}"
      class.ruled-out={is_ruled_out}
      transform="translate({13 * (Int(material) - 1)} 30)"
      d={if is_ruled_out { "M-3-3l6 6m0-6l-6 6" } else { "M-4-4h8v8h-8z" }}
    />
  }
}

view Doorknob(x: F64) {
  <g class="knob" transform="translate({x} {strip_middle})">
    <rect x="-13" y="-19" width="26" height="38" rx="3"/>
    <circle cx="5" cy="3" r="4.5"/>
  </g>
}

// A move is certain if it's the only one in its column.
view Moves(layout: Plot, column: Int) {
  moves = layout.columns[column]

  <g
    class="moves"
    class.certain={moves.size == 1}
    class.crowded={moves.size > 6}
    data-column={column}
  >
    for move in moves key (move.from, move.material) {
      <path class={move.material.name} d={layout.path(column, move)}/>
    }
    if moves is [only] and only.material == :metal and only.from > 0 {
      middle = (layout.y(only.from) + baseline) / 2.0
      <g class="spark" transform="translate({layout.x(F64(column) + 0.5)} {middle})">
        <path d={starburst} transform="scale(0.42)"/>
        <text>"{only.from}"</text>
      </g>
    }
  </g>
}

view Charges(layout: Plot) {
  <g class="charges">
    <circle cx={layout.x(0.0)} cy={baseline} r="4.5"/>
    for column, moves in layout.columns key column {
      for charge in charges_after(moves) {
        <circle cx={layout.x(F64(column + 1))} cy={layout.y(charge)} r="4.5"/>
      }
    }
  </g>
}
