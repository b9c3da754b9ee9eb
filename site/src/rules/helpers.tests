// Clubs for tests to use.
import ./club { Club, Ride }
import ./phrases { Phrase }
import ./standard { Amendment, Standard }
import ./studbook { Studbook }

// The three phrases in the brief.
pub const classic: List<Phrase> = [:shorter_nose, :level_back, :legs_in_proportion]

pub fn club_of(clauses: [Phrase], amendments: [Amendment?], seed: u32 = 1) -> Club {
  Club {
    breed: "Test Hound",
    seed,
    standard: Standard.of(clauses) else panic("not a standard"),
    rides: amendments.map(amendment => Ride { amendment }),
  }
}

pub fn book_of(clauses: [Phrase], amendments: [Amendment?], seed: u32 = 1) -> Studbook {
  club_of(clauses, amendments, seed: seed).studbook() else panic("not a club's record")
}

pub fn century_of(clauses: [Phrase], seed: u32 = 1) -> Studbook {
  book_of(clauses, [none, none, none, none, none], seed: seed)
}

// Records that no player could have made, one for each way of being wrong.
pub fn forged_clubs() -> List<Club> {
  [
    club_of(classic, []),
    club_of(classic, [:add(:merry_tail)]),
    club_of([:shorter_nose, :easy_breath], [none]),
    club_of(classic, [none, :strike(:merry_tail), none]),
    club_of(classic, [none, none, none, none, none, none]),
    Club { ..club_of(classic, [none]), breed: " " },
    Club { ..club_of(classic, [none]), breed: "\u{a0}\u{200b}" },
  ]
}
