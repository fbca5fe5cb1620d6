// The buttons that change the floor.
import icons { Icon }
import ../game { game }
import ../preferences { Assistance }
import ../rules/charge { Material }
import ../rules/puzzle { gaps }
import ../staff { names }
import ./flooring { Swatch }
import ./strike { Strike }

pub view Palette(play: game) {
  name = play.puzzle.grid.name_of(play.selection.tile)
  laid = play.board.floor[play.selection.tile]

  <div
    class="materials"
    class.marking={play.pencil.is_on}
    role="group"
    aria-label={if play.pencil.is_on { "Marks for {name}" } else { "Flooring for {name}" }}
  >
    <h2>
      <small>
        if play.pencil.is_on { "Mark " } else { "Tile " }
      </small>
      {name}
    </h2>
    for material in Material.all { <MaterialButton play={play} material={material}/> }
    <button
      class="plain pencil"
      role="switch"
      aria-checked={play.pencil.is_on}
      disabled={play.is_solved}
      on.click={play.pencil.toggle()}
    >
      <Icon name={icons.pencil}/>"Pencil"
    </button>
    <button
      class="ghost icon"
      aria-label="Lift this tile"
      data-tip="Lift this tile"
      disabled={laid is none or play.is_solved}
      on.click={play.lift()}
    >
      <Icon name={icons.eraser}/>
    </button>
  </div>
}

view MaterialButton(play: game, material: Material) {
  live objectors = play.board.objectors(play.selection.tile, material)

  is_crossed_off = preferences.assistance == :guided and not @objectors.is_empty()
  is_struck = play.marks.shows(play.board.floor, play.selection.tile, material)

  <button
    class="plain material"
    class.ruled-out={is_crossed_off}
    class.struck={is_struck}
    aria-label={material.label}
    aria-describedby={
      if is_struck {
        "struck-{material.name} about-{material.name}"
      } else {
        "about-{material.name}"
      }
    }
    aria-pressed={play.board.floor[play.selection.tile] == some(material)}
    disabled={play.is_solved}
    on.click={play.choose(material)}
  >
    if is_struck {
      <svg
        id="struck-{material.name}"
        class="swatch"
        viewBox="-20 -20 40 40"
        role="img"
        aria-label="struck off"
      >
        <Strike material={material}/>
      </svg>
    } else {
      <Swatch material={material}/>
    }
    <span>
      <b>{material.label}</b>
      <small id="about-{material.name}">
        if is_crossed_off { "not for {names(@objectors)}" } else { {material.effect} }
      </small>
    </span>
  </button>
}

view AssistancePicker() {
  <div class="segmented" role="group" aria-label="How much the charts tell you">
    for choice in Assistance.all {
      <button
        class="small"
        aria-pressed={preferences.assistance == choice}
        data-tip={choice.summary}
        on.click={preferences.set_assistance(choice)}
      >
        {choice.label}
      </button>
    }
  </div>
}

pub view Tools(play: game) {
  <div class="tools">
    <AssistancePicker/>
    <p class="tally">
      <span>"{gaps(play.board.floor).size.with_noun("tile", "tiles")} to lay"</span>
      if play.attempt.shocks > 0 { " · {play.attempt.shocks.with_noun("shock", "shocks")}" }
    </p>
    <div class="edits">
      <button
        class="ghost icon"
        aria-label="Undo"
        data-tip="Undo"
        disabled={not play.moves.can_undo}
        on.click={play.moves.undo()}
      >
        <Icon name={icons.undo_2}/>
      </button>
      <button
        class="ghost icon"
        aria-label="Redo"
        data-tip="Redo"
        disabled={not play.moves.can_redo}
        on.click={play.moves.redo()}
      >
        <Icon name={icons.redo_2}/>
      </button>
      <button
        class="ghost icon"
        aria-label="Lift all your tiles"
        data-tip="Lift all your tiles"
        disabled={play.is_solved or play.board.floor == play.puzzle.given}
        on.click={play.lift_all()}
      >
        <Icon name={icons.rotate_ccw}/>
      </button>
      <button
        class="ghost icon"
        aria-label="Erase all marks"
        data-tip="Erase all marks"
        disabled={play.is_solved or play.marks.struck.is_empty()}
        on.click={play.pencil.erase_marks()}
      >
        <Icon name={icons.pencil_off}/>
      </button>
      <button
        class="small ink"
        disabled={play.pencil.tiles_to_ink == 0}
        on.click={play.pencil.ink_in()}
      >
        if play.pencil.tiles_to_ink == 0 {
          "Ink in"
        } else {
          "Ink in {play.pencil.tiles_to_ink.with_noun("tile", "tiles")}"
        }
      </button>
    </div>
  </div>
}
