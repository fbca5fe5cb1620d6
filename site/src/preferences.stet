// The player's choices, which apply to every floor.
import json { Json }
import storage
import ./saves

pub table Assistance | label: Str | summary: Str {
  guided             | "Guided"   | "Materials that a list rules out are crossed off for you."
  classic            | "Classic"  | "Charts show only the charges that fit each list."
  expert             | "Expert"   | "Charts ignore the lists, so the fitting is up to you."
}

Assistance is Json

// Earlier releases saved here, where a crash could take it.
live level_in_old_place = storage.slot("assistance", Assistance.classic)
live level = storage.slot("assistance", @level_in_old_place.value, area: :unsent)

// saves.stet leaves old games to be copied by the first move. But a player may never choose a level
// again, so it's copied as the page opens.
task copy_old_level {
  run while saves.are_loaded

  if @level.found is none and @level_in_old_place.found is some(choice) { set_assistance(choice) }
}

pub live assistance = @level.value

pub fn set_assistance(choice: Assistance) { @level.set(choice) }
