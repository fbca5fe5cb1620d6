// Who is walking across the plan just now.
import ./rules/board { Board }
import ./rules/charge { Material }

pub data Walk { key id: Int, person: Int, strip: List<Material?> }

pub helper parade(board: Board) {
  var started = List<Walk>()
  var next_id = 0

  // A walk is called off if the floor changes under it.
  pub live walks = @started.filter(walk => walk.strip == board.strip(walk.person))

  // Otherwise it would start again if the floor changed back.
  task forget_called_off {
    restart on board.floor

    @started = @walks
  }

  pub fn send(person: Int, strip: [Material?]) {
    @started.retain(walk => walk.person != person)
    @started.push(Walk { id: @next_id, person, strip })
    @next_id += 1
  }

  pub fn finish(id: Int) { @started.retain(walk => walk.id != id) }

  // Whoever has just had their route finished tries it out, and so does everyone after a win.
  pub fn react(before: Board, after: Board) {
    if Window.matches_media("(prefers-reduced-motion: reduce)") { return }
    for person in after.puzzle.people() {
      strip = after.strip(person)
      is_newly_laid = strip != before.strip(person) and not strip.has(none)
      if is_newly_laid or after.is_solved() { send(person, strip) }
    }
  }
}
