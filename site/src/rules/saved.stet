// The player's games on every floor.
import json { Json }
import ./attempt { Attempt }
import ./building { FloorNumber }

// The floor that was played most recently comes last.
pub type Saved { pub readonly attempts: List<Attempt> = [] }
  // No save takes away a best result, on any floor.
  claim every method {
    every number: FloorNumber {
      Int(@attempt_on(number).best) >= Int(old @attempt_on(number).best)
    }
  }

pub Saved is Json { is_saved = true }

pub fn Saved.new() -> Saved { Saved {} }

// Leaves out any game that's damaged, so that it doesn't cost the player every other floor.
pub fn Saved.from_text(text: Str) -> Saved? {
  attempts = json.try_decode<Saved>(text)?.attempts else try readable_games(text)
  Saved { attempts: attempts.filter(attempt => attempt.has_real_counts()) }
}

// A save whose games are yet to be read.
data Unread { attempts: List<json.RawJson> }
Unread is Json

fn readable_games(text: Str) -> List<Attempt>? {
  unread = try json.try_decode<Unread>(text)
  unread.attempts.filter_map(game => json.try_decode<Attempt>(game.text()))
}

pub fn Saved.attempt_on(self, number: FloorNumber) -> Attempt {
  // It's that floor's own game, and only a new one if none was saved.
  claim result.number == number
  claim if @attempts.any(attempt => attempt.number == number) {
    @attempts.has(result)
  } else {
    result == Attempt(number)
  }

  @attempts.first_where(attempt => attempt.number == number) else Attempt(number)
}

// Saves `next`, which is what a player made of the game that they had `seen`.
pub fn Saved.record(edit self, seen: Attempt, next: Attempt) -> Bool {
  proved require next.number == seen.number and Int(next.best) >= Int(seen.best)

  // Nothing is overwritten that the player hadn't seen, on this floor or any other.
  claim result == (old @attempt_on(seen.number) == seen)
  claim every number: FloorNumber {
    @attempt_on(number)
      == if result and number == next.number { next } else { old @attempt_on(number) }
  }

  if @attempt_on(seen.number) != seen { return false }
  @attempts.retain(other => other.number != next.number)
  @attempts.push(next)
  true
}
