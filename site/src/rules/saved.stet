// What's kept in the browser, and how a tab may change it. Every tab shares the one value.
import json { Json }
import ./club { Club }
import ./decisions { Decisions }
import ./dogs { Entry }
import ./standard { Amendment }
import ./studbook { Studbook }

// Beside the club are the decisions for its next ride. There's room for just one amendment, which
// is how a stop allows just one.
pub type Saved {
  pub readonly club: Club? = none,
  pub readonly amendment: Amendment? = none,
  pub readonly farm_sire_entry: Entry? = none,
}
  // No tab can alter or lose a generation that's on record, whatever it was showing, except by
  // throwing away a stud book that the player was asked about.
  claim every method except [discard] { keeps_history(old @club, @club) }

// Saved records have these names for them.
pub Saved is Json {
  amendment as "proposal"
  farm_sire_entry as "outcross"
}

spec fn keeps_history(before: Club?, after: Club?) -> Bool {
  earlier = before?.studbook() else return true
  after?.studbook() is some(later) and later.generations.starts_with(earlier.generations)
}

pub fn Saved.new(club: Club?) -> Saved { Saved { club } }

// What the next ride will take with it, given the club's stud book. A record that's been made by
// hand may have an amendment that doesn't fit, or a farm dog who isn't on offer. Each is ignored.
pub fn Saved.pending(self, book: Studbook) -> Decisions {
  fits = @amendment is some(amendment) and book.standard().amended(amendment) is not none
  is_offered = @farm_sire_entry is some(entry) and book.offers(entry)
  Decisions {
    amendment: if fits { @amendment } else { none },
    farm_sire_entry: if is_offered { @farm_sire_entry } else { none },
  }
}

// Records the last of this club's rides. It returns false unless that ride left from the record as
// it stands, or from the lobby while there's no stud book.
pub fn Saved.record_ride(edit self, arriving: Club) -> Bool {
  claim result == (arriving.studbook() is not none and is_next(old @club, arriving))
  claim if result { self == Saved { club: arriving } } else { identical(self, old self) }

  decided = arriving.rides.last() else return false
  if arriving.studbook() is none { return false }
  if @club is some(club) and club.studbook() is not none {
    next = club.after_ride(decided)
    if next != arriving { return false }
    @club = next
  } else {
    if arriving.rides.size != 1 { return false }
    @club = arriving
  }

  (@amendment, @farm_sire_entry) = (none, none)
  true
}

spec fn is_next(recorded: Club?, arriving: Club) -> Bool {
  if recorded is some(club) and club.studbook() is not none {
    (club.breed, club.seed, club.standard) == (arriving.breed, arriving.seed, arriving.standard)
      and arriving.rides.size == club.rides.size + 1
      and arriving.rides.starts_with(club.rides)
  } else {
    arriving.rides.size == 1
  }
}

// Takes in a friend's club, and returns false if the player has a stud book that it would replace.
pub fn Saved.adopt(edit self, shared: Club) -> Bool {
  claim result == ((old @club)?.studbook() is none)
  claim if result { self == Saved { club: shared } } else { identical(self, old self) }

  if @club?.studbook() is not none { return false }
  (@club, @amendment, @farm_sire_entry) = (shared, none, none)
  true
}

// Sets the amendment for the next ride, or with none, withdraws it. It returns false unless the
// record is still the one that the player was amending, and could ride on with that amendment.
pub fn Saved.propose(edit self, amending: Club, amendment: Amendment?) -> Bool {
  claim result
    == (old @club == amending
      and amending.after_ride(Decisions { amendment }).studbook() is not none)
  claim if result {
    @club == old @club and @amendment == amendment and @farm_sire_entry == old @farm_sire_entry
  } else {
    identical(self, old self)
  }

  if @club != amending or amending.after_ride(Decisions { amendment }).studbook() is none {
    return false
  }

  @amendment = amendment
  true
}

// Sets the farm dog for the next ride, or with none, withdraws him. It returns false unless the
// record is still the one that the player was choosing for, and could ride on with that dog.
pub fn Saved.choose_farm_sire(edit self, choosing: Club, entry: Entry?) -> Bool {
  claim result
    == (old @club == choosing
      and choosing.after_ride(Decisions { farm_sire_entry: entry }).studbook() is not none)
  claim if result {
    @club == old @club and @farm_sire_entry == entry and @amendment == old @amendment
  } else {
    identical(self, old self)
  }

  if @club != choosing
      or choosing.after_ride(Decisions { farm_sire_entry: entry }).studbook() is none {
    return false
  }

  @farm_sire_entry = entry
  true
}

// Throws a stud book away, and returns false unless the record is still the one that the player was
// asked about.
pub fn Saved.discard(edit self, asked_about: Club, other: Club?) -> Bool {
  claim result == (old @club == asked_about)
  claim if result { self == Saved { club: other } } else { identical(self, old self) }

  if @club != asked_about { return false }
  (@club, @amendment, @farm_sire_entry) = (other, none, none)
  true
}
