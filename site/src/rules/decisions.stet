// What the player decides at a stop. An outcross is the event, and its dog is the farm sire.
import json { Json }
import ./dogs { Entry }
import ./standard { Amendment }

// The farm sire is known by his entry among the dogs that were born on the farm that year.
pub data Decisions { amendment: Amendment? = none, farm_sire_entry: Entry? = none }

// Saved records and links have this name for him.
pub Decisions is Json { farm_sire_entry as "outcross" }
