// The player's club, which is kept in the browser.
import storage
import widgets/toasts
import ./drafting
import ./rules/club { Club }
import ./rules/decisions { Decisions }
import ./rules/dogs { Entry }
import ./rules/saved { Saved }
import ./rules/standard { Amendment }
import ./rules/studbook { Studbook }

live saved = storage.slot("breed-standard", Saved(none))

pub live club: Club? = @saved.value.club
pub live book: Studbook? = @club?.studbook()

// What's been decided at the highest floor, and the next ride will take with it.
pub live pending: Decisions = if @book is some(book) {
  @saved.value.pending(book)
} else {
  Decisions {}
}

// These five go by the newest saved value, which this tab may not have heard of yet.
pub fn record_ride(arriving: Club) -> Bool {
  if not @saved.change(it => it.record_ride(arriving)) { return false }

  // The lobby's draft is kept until the club that it founds is safely in storage.
  if arriving.rides.size == 1 and not @saved.has_failed {
    drafting.change(it => it.file_away(arriving.standard))
  }

  true
}

pub fn adopt(shared: Club) -> Bool { @saved.change(it => it.adopt(shared)) }

pub fn propose(amending: Club, amendment: Amendment?) -> Bool {
  @saved.change(it => it.propose(amending, amendment))
}

pub fn choose_farm_sire(choosing: Club, entry: Entry?) -> Bool {
  @saved.change(it => it.choose_farm_sire(choosing, entry))
}

// Throws the stud book away, so the player has to be asked first.
pub fn discard(own: Club, other: Club?) -> Bool { @saved.change(it => it.discard(own, other)) }

// Tells the player why one of those was refused.
pub fn say_overtaken(outcome: Str) {
  toasts.show("Your breed has changed in another tab, so {outcome}.", kind: :warning)
}
