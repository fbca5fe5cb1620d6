// The button that lays a material on the selected tile, or marks it.
import ../game { game }
import ../preferences
import ../rules/charge { Material }
import ../staff { names }
import ./flooring { Swatch }
import ./strike { Strike }

pub view MaterialButton(play: game, material: Material) {
  live objectors = play.board.objectors(play.selection.tile, material)

  is_crossed_off = preferences.assistance == :guided and not @objectors.is_empty()
  is_struck = play.marks.shows(play.board.floor, play.selection.tile, material)

  <button
    class="plain material"
    class.ruled-out={is_crossed_off}
    class.struck={is_struck}
    aria-label={material.label}
    aria-describedby={
      if is_struck {
        "struck-{material.name} about-{material.name}"
      } else {
        "about-{material.name}"
      }
    }
    aria-pressed={play.board.floor[play.selection.tile] == some(material)}
    disabled={play.is_solved}
    on.click={play.choose(material)}
  >
    if is_struck {
      <svg
        id="struck-{material.name}"
        class="swatch"
        viewBox="-20 -20 40 40"
        role="img"
        aria-label="struck off"
      >
        <Strike material={material}/>
      </svg>
    } else {
      <Swatch material={material}/>
    }
    <span>
      <b>{material.label}</b>
      <small id="about-{material.name}">
        if is_crossed_off { "not for {names(@objectors)}" } else { {material.effect} }
      </small>
    </span>
  </button>
}
