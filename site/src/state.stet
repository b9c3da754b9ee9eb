// The player's club, which is kept in the browser.
import json { Json }
import storage
import ./rules/club { Club }
import ./rules/standard { Amendment }
import ./rules/studbook { Studbook }

// There's room for just one proposal, which is how a stop allows just one amendment.
data Saved { club: Club? = none, proposal: Amendment? = none }
Saved is Json

live saved = storage.slot("breed-standard", Saved {})

pub live club: Club? = @saved.value.club
pub live book: Studbook? = @club?.studbook()

// The amendment that the next ride will bring into force. One that's been saved by hand, and
// doesn't fit the standard, is ignored.
pub live proposal: Amendment? = if @saved.value.proposal is some(amendment)
    and @book?.standard().amended(amendment) is not none {
  amendment
} else {
  none
}

pub fn save(changed: Club?) { @saved.set(Saved { club: changed }) }

pub fn propose(amendment: Amendment?) { @saved.change(it => it.proposal = amendment) }
