// The player's choices, which apply to every floor.
import json { Json }
import storage

pub table Assistance | label: Str | summary: Str {
  guided             | "Guided"   | "Materials that a list rules out are crossed off for you."
  classic            | "Classic"  | "Charts show only the charges that fit each list."
  expert             | "Expert"   | "Charts ignore the lists, so the fitting is up to you."
}

Assistance is Json

live saved_assistance = storage.slot("assistance", Assistance.classic)

pub live assistance = @saved_assistance.value

pub fn set_assistance(choice: Assistance) { @saved_assistance.set(choice) }
