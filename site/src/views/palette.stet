// The panel of buttons that change the selected tile.
import icons { Icon }
import ../game { game }
import ../rules/charge { Material }
import ./icon_button { IconButton }
import ./material_button { MaterialButton }

pub view Palette(play: game) {
  name = play.puzzle.grid.name_of(play.selection.tile)
  laid = play.board.floor[play.selection.tile]

  <div
    class="materials"
    class.marking={play.pencil.is_on}
    role="group"
    aria-label={if play.pencil.is_on { "Marks for {name}" } else { "Flooring for {name}" }}
  >
    <h2>
      <small>
        if play.pencil.is_on { "Mark " } else { "Tile " }
      </small>
      {name}
    </h2>
    for material in Material.all { <MaterialButton play={play} material={material}/> }
    <button
      class="plain pencil"
      role="switch"
      aria-checked={play.pencil.is_on}
      disabled={play.is_solved}
      on.click={play.pencil.toggle()}
    >
      <Icon name={icons.pencil}/>"Pencil"
    </button>
    <IconButton
      label="Lift this tile"
      icon={icons.eraser}
      disabled={laid is none or play.is_solved}
      on.click={play.lift()}
    />
  </div>
}
