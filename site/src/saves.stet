// What's kept in the browser between visits.
import storage
import ./rules/attempt { Attempt }
import ./rules/building { FloorNumber }
import ./rules/saved { Saved }

// Earlier releases saved here. Their games stand in until the first move, which takes them along.
// Copying them any sooner would miss what a tab on an old release saves in the meantime. The level
// of help can't wait like that, as preferences.stet explains.
live floors_in_old_place = storage.slot("floors", Saved(), from_text: Saved.from_text)

// Only this area outlasts a crash of the browser. Storage keeps a second copy of it on disk, and
// puts back what a crash took a moment after the page opens.
live floors =
  storage.slot("floors", @floors_in_old_place.value, from_text: Saved.from_text, area: :unsent)

type Recovery = pending | finished | disk_unreadable

var recovery = Recovery.pending

// Until this is true, the saves may be out of date, and saving anything would make that last. So
// the page shows no floor.
pub live are_loaded = @recovery != :pending

// Storage doesn't say when it has put the saves back, or that there was no need. But it answers no
// call for a file until then, even for one that isn't there. test/slow_disk.py checks that.
task wait_for_recovery {
  answer = await Storage.get_file("no-such-file")
  @recovery = if answer is :failed(_) { :disk_unreadable } else { :finished }
}

// A reload may have cut short the second copy, and any write makes it afresh. If the disk couldn't
// be read, that copy may have games that weren't put back, so it's left alone.
task renew_copy_for_crashes {
  run while @recovery == :finished

  // Nothing reads this key. Writing the games themselves could undo another tab's move.
  spare_key = "opened"
  _ = Storage.set(:unsent, spare_key, "yes")
}

pub live floors_played = @floors.value.attempts.map(attempt => attempt.number)
pub live last_played: FloorNumber = @floors_played.last() else 1

pub fn attempt_on(number: FloorNumber) -> Attempt { @floors.value.attempt_on(number) }

// Returns false if another tab has changed the game since it was `seen`. This tab then catches up
// instead, so that nobody is judged on a floor that they weren't shown.
pub fn save(seen: Attempt, next: Attempt) -> Bool {
  proved require next.number == seen.number and Int(next.best) >= Int(seen.best)

  @floors.change(it => it.record(seen, next))
}
