// What's kept in the browser between visits.
import storage
import ./rules/attempt { Attempt }
import ./rules/building { FloorNumber }
import ./rules/saved { Saved }

// Earlier releases saved here. Their games stand in until the first move, which takes them along.
live earlier = storage.slot("floors", Saved(), from_text: Saved.from_text)

// Only this area outlasts a crash of the browser.
live floors = storage.slot("floors", @earlier.value, from_text: Saved.from_text, area: :unsent)

// After a crash, the saves are out of date until a moment after the page opens, and saving anything
// before then would make that last. So the page shows no floor until this is true.
pub var are_loaded = false

// Storage doesn't say when it has put them back, or that there was no need. But it answers no call
// for a file until then, which test/slow_disk.py checks.
task load {
  answer = await Storage.get_file("none")
  @are_loaded = true

  // A reload may have cut short the copy that's kept for a crash, and any write makes it afresh.
  // If files can't be read, that copy may not have been either, so it's left alone.
  if answer is not :failed(_) { _ = Storage.set(:unsent, "opened", "yes") }
}

pub live floors_played = @floors.value.attempts.map(attempt => attempt.number)
pub live last_played: FloorNumber = @floors_played.last() else 1

pub fn attempt_on(number: FloorNumber) -> Attempt { @floors.value.attempt_on(number) }

// Returns false if another tab has changed the game since it was `seen`. This tab then catches up
// instead, so that nobody is judged on a floor that they weren't shown.
pub fn save(seen: Attempt, next: Attempt) -> Bool {
  proved require next.number == seen.number and Int(next.best) >= Int(seen.best)

  @floors.change(it => it.record(seen, next))
}
