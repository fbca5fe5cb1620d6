// The player's choices, which apply to every floor.
import json { Json }
import storage
import ./saves

pub table Assistance | label: Str | summary: Str {
  guided             | "Guided"   | "Materials that a list rules out are crossed off for you."
  classic            | "Classic"  | "Charts show only the charges that fit each list."
  expert             | "Expert"   | "Charts ignore the lists, so the fitting is up to you."
}

Assistance is Json

// Earlier releases saved here, where a crash could take it.
live earlier = storage.slot("assistance", Assistance.classic)
live saved_assistance = storage.slot("assistance", @earlier.value, area: :unsent)

task copy_earlier_choice {
  run while saves.are_loaded

  if @saved_assistance.found is none and @earlier.found is some(choice) { set_assistance(choice) }
}

pub live assistance = @saved_assistance.value

pub fn set_assistance(choice: Assistance) { @saved_assistance.set(choice) }
