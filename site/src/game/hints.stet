// The hint that this tab is showing, and what asking for one costs.
import ../rules/hint { Hint, hint_for }
import ./progress { Position, progress }

pub helper hint_giver(saved: progress) {
  var latest: (Position, Hint)? = none
  pub var is_spelled_out = false

  // A hint shows only with the tiles that it was asked about, and not once the save that counted it
  // has been erased.
  pub live shown: Hint? = if @latest is some((asked_in, hint))
      and asked_in.differs_only_in_marks(saved.position)
      and hint.still_applies(saved.marks)
      and saved.attempt.hints > 0 {
    hint
  } else {
    none
  }

  // Returns the hint that now shows. Asking again spells out the same one, and costs no more.
  pub fn ask(selected: Int) -> Hint? {
    @is_spelled_out = @shown is not none
    if @shown is some(hint) { return hint }
    hint = try hint_for(saved.board, saved.marks, selected)

    // A hint that wasn't counted mustn't be seen, or it would be free.
    if not saved.save(:hint) { return none }
    @latest = (saved.position, hint)
    hint
  }
}
