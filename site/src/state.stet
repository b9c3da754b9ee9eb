// The player's club, which is kept in the browser.
import json { Json }
import storage
import ./rules/club { Club }
import ./rules/studbook { Studbook }

data Saved { club: Club? = none }
Saved is Json

live saved = storage.slot("breed-standard", Saved {})

pub live club: Club? = @saved.value.club
pub live book: Studbook? = @club?.studbook()

pub fn save(changed: Club?) { @saved.set(Saved { club: changed }) }
