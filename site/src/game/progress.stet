// One floor's saved game, which every tab shares. Each change to it goes through `save`.
import ../rules/board { Board }
import ../rules/building { FloorNumber, puzzle_on }
import ../rules/charge { Material }
import ../rules/marks { Marks }
import ../saves

// Where things stand. The same tiles and marks in a later game are a different position.
pub data Position { restarts: Int, floor: List<Material?>, marks: Marks }

pub fn Position.differs_only_in_marks(self, other: Position) -> Bool {
  @restarts == other.restarts and @floor == other.floor
}

pub type Change = move(after: Board, marks: Marks, shocks: Size) | hint | new_game

pub helper progress(number: FloorNumber) {
  pub live puzzle = puzzle_on(number)
  pub live attempt = saves.attempt_on(number)
  pub live board = Board(@puzzle, @attempt.laid)
  pub live marks = @attempt.marks
  pub live is_solved = @board.is_solved()
  pub live position = Position { restarts: @attempt.restarts, floor: @board.floor, marks: @marks }

  // Returns false if this tab had missed another's change. Then nothing is saved, and the values
  // above catch up. Each caller has something different to put right, and says what.
  pub fn save(change: Change) -> Bool {
    var next = copy @attempt
    match change {
      :move(after, marks, shocks) => next.record_move(after, marks, shocks)
      :hint => next.record_hint()
      :new_game => next.start_over()
    }

    saves.save(@attempt, next)
  }
}
