// How someone is doing on one floor. This is what's saved.
import json { Json }
import ./board { Board }
import ./building { FloorNumber }
import ./charge { Material }
import ./marks { Marks }

// A floor is flawless if it was solved with no shocks and no hints.
pub type Result = unsolved | solved | flawless
Result is Json

pub type Attempt {
  pub readonly number: FloorNumber,
  pub readonly laid: List<Material?> = [],
  pub readonly marks: Marks = Marks(),
  pub readonly shocks: Int = 0,
  pub readonly hints: Int = 0,
  pub readonly best: Result = :unsolved,

  // This tells one game on the floor from the next.
  pub readonly restarts: Int = 0,
}
  // Nothing takes away a player's best result.
  claim every method { @number == old @number and Int(@best) >= Int(old @best) }
  // Only a new game takes back a shock or a hint.
  claim every method except [start_over] { @shocks >= old @shocks and @hints >= old @hints }
  claim every method except [start_over] { @restarts == old @restarts }

pub Attempt is Json

pub fn Attempt.new(number: FloorNumber) -> Attempt {
  claim result.number == number and result.laid.is_empty() and result.marks.struck.is_empty()
  claim result.shocks == 0 and result.hints == 0 and result.best == :unsolved

  Attempt { number }
}

pub fn Attempt.is_flawless(self) -> Bool { @shocks == 0 and @hints == 0 }

// Only a damaged save has a count below zero, or in the billions.
pub fn Attempt.has_real_counts(self) -> Bool {
  [@shocks, @hints, @restarts].all(count => u32.of(count) is not none)
}

// Records any change to the floor or its marks, including an Undo.
pub fn Attempt.record_move(edit self, after: Board, marks: Marks, new_shocks: Size) {
  claim @laid == after.floor and @marks == marks and @hints == old @hints
  claim @shocks - old @shocks == new_shocks
  claim (@best != :unsolved) == (old @best != :unsolved or after.is_solved())
  claim (@best == :flawless)
    == (old @best == :flawless or (after.is_solved() and @shocks == 0 and @hints == 0))

  @laid = after.floor
  @marks = marks
  @shocks += new_shocks
  if after.is_solved() {
    @best = if @best == :flawless or @is_flawless() { :flawless } else { :solved }
  }
}

pub fn Attempt.record_hint(edit self) {
  claim identical(self, Attempt { ..old self, hints: @hints }) and @hints == old @hints + 1

  @hints += 1
}

pub fn Attempt.start_over(edit self) {
  claim @laid.is_empty() and @shocks == 0 and @hints == 0 and @best == old @best
  claim @marks.struck.is_empty() and @restarts > old @restarts

  self = Attempt { number: @number, best: @best, restarts: @restarts + 1 }
}
