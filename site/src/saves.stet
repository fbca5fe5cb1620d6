// What's kept in the browser between visits.
import json { Json }
import storage
import ./rules/attempt { Attempt }
import ./rules/building { FloorNumber }

// The floor that was played most recently comes last.
data Saved { attempts: List<Attempt> = [] }
Saved is Json

live saved = storage.slot("floors", Saved {})

pub live floors_played = @saved.value.attempts.map(attempt => attempt.number)
pub live last_played: FloorNumber = @floors_played.last() else 1

pub fn attempt_on(number: FloorNumber) -> Attempt {
  @saved.value.attempts.first_where(attempt => attempt.number == number) else Attempt(number)
}

pub fn save(attempt: Attempt) {
  @saved.change(it => {
    it.attempts.retain(other => other.number != attempt.number)
    it.attempts.push(attempt)
  })
}
