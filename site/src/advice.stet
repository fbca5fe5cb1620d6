// What the coach says to the player, and what comes first.
import ./game { game }
import ./preferences
import ./rules/board { Board }
import ./rules/charge { Material }
import ./rules/hint { Hint }
import ./rules/marks { Refusal }
import ./staff { names, who }

// Gives the first of these that applies. A new kind of advice needs a place in this order.
pub fn for_now(play: game) -> Text? {
  if play.hints.shown is some(hint) {
    return if play.hints.is_spelled_out {
      spell_out(play.board, hint)
    } else {
      nudge(play.board, hint)
    }
  }

  if not play.broken_routes.is_empty() { return complaint(play.broken_routes) }

  // A refusal has a line of its own, which goes under a hint or a complaint. The rest is routine,
  // and gives way to it.
  if play.pencil.refusal is not none { return none }

  if play.pencil.is_on { return pencil_lesson }
  if play.number == 1 { return lobby_lesson(play.board, play.selection.tile) }
  "{general_lesson} {preferences.assistance.summary}"
}

const pencil_lesson =
  "Pencil is on. Choose a material to strike it off the selected gap, or to restore it."

const general_lesson = "Pick a dashed tile, and lay the material that suits both of its routes."

// Points to a tile without giving its material away.
fn nudge(board: Board, hint: Hint) -> Text {
  name = board.puzzle.grid.name_of(hint.tile)
  if hint.remedy is :lift {
    return "The lists can't all be completed with {name} as it is. Lift it."
  }

  if hint.remedy is :restore(_) {
    return "A mark on {name} strikes off the material that belongs there."
  }

  if sole_witness(board, hint.tile) is some(person) {
    return "{who(person).label}'s list is enough to settle {name}."
  }

  "It takes both {names(board.puzzle.people_on(hint.tile))} to settle {name}."
}

fn spell_out(board: Board, hint: Hint) -> Text {
  name = board.puzzle.grid.name_of(hint.tile)
  forced = match hint.remedy {
    :lift => return nudge(board, hint)
    :restore(material) => return "Restore {material.name} on {name}."
    :lay(material) => material
  }

  witnesses: List<Int> = if sole_witness(board, hint.tile) is some(person) {
    [person]
  } else {
    board.puzzle.people_on(hint.tile)
  }

  reasons = witnesses.map(person => {
    materials = ruled_out(board, person, hint.tile).map(material => material.name)
    "{who(person).label}'s list rules out {materials.join(" and ")}"
  })

  "{reasons.join(", and ")}. So {name} is {forced.name}."
}

fn ruled_out(board: Board, person: Int, tile: Int) -> List<Material> {
  Material.all.filter(material => board.rules_out(person, tile, material))
}

// Someone whose list leaves only one material for the tile.
fn sole_witness(board: Board, tile: Int) -> Int? {
  board.puzzle.people_on(tile).first_where(person => ruled_out(board, person, tile).size == 2)
}

fn complaint(people: [Int]) -> Text {
  match people.size {
    1 => "Ouch! {names(people)}'s list can't be completed now. Change a tile on that route."
    else => "Ouch! The lists of {names(people)} can't be completed now. Check their routes."
  }
}

pub fn why_refused(board: Board, tile: Int, refusal: Refusal) -> Text {
  name = board.puzzle.grid.name_of(tile)
  match refusal {
    :tile_is_laid => "{name} is laid, and only a gap can be marked."
    :last_material(material) => "You can't strike {material.name}: it's {name}'s last material."
  }
}

// The lobby has one unknown tile of each material, and a lesson for each.
fn lobby_lesson(board: Board, tile: Int) -> Str {
  if board.floor[tile] is not none {
    return "Now pick a dashed tile, on the plan or under a chart."
  }

  match board.puzzle.answer[tile] {
    :carpet => "Everyone keeps getting zapped! Lay the flooring that explains their sparks. Mia's first was a 2, so B2 has to add a charge."
    :metal => "Mia felt two sparks, and the doorknob gives only the last. What released the first?"
    :wood => "Raj's last spark was a 2, so his charge has to get across B3 unchanged."
  }
}
