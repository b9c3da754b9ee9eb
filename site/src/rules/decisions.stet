// What the player decides at a stop. An outcross is the event, and its dog is the farm sire.
import json { Json }
import ./calendar { Floor, generation_at }
import ./dogs { DogId, Entry }
import ./standard { Amendment }

// The farm sire is known by his entry among the dogs that were born on the farm that year.
pub data Decisions { amendment: Amendment? = none, farm_sire_entry: Entry? = none }

// Saved records and links have this name for him.
pub Decisions is Json { farm_sire_entry as "outcross" }

// `floor` is the stop at which these were decided.
pub fn Decisions.farm_sire(self, floor: Floor) -> DogId? {
  DogId { generation: generation_at(floor), entry: try @farm_sire_entry, home: :farm }
}
