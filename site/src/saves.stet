// What's kept in the browser between visits.
import json { Json }
import storage
import ./rules/building { FloorNumber }
import ./rules/charge { Material }

// A floor is flawless if it was solved with no shocks and no hints.
pub type Result = unsolved | solved | flawless
Result is Json

pub data Attempt {
  number: FloorNumber,
  laid: List<Material?> = [],
  shocks: Int = 0,
  hints: Int = 0,
  best: Result = :unsolved,
}

Attempt is Json

// The floor that was played most recently comes last.
data Saved { attempts: List<Attempt> = [] }
Saved is Json

live saved = storage.slot("floors", Saved {})

pub live floors_played = @saved.value.attempts.map(attempt => attempt.number)
pub live last_played: FloorNumber = @floors_played.last() else 1

pub fn attempt_on(number: FloorNumber) -> Attempt {
  @saved.value.attempts.first_where(attempt => attempt.number == number) else Attempt { number }
}

pub fn save(attempt: Attempt) {
  @saved.change(it => {
    it.attempts.retain(other => other.number != attempt.number)
    it.attempts.push(attempt)
  })
}

pub fn Attempt.is_flawless(self) -> Bool { @shocks == 0 and @hints == 0 }

pub fn Attempt.record_win(edit self) {
  @best = if @best == :flawless or @is_flawless() { :flawless } else { :solved }
}
