// Clubs for tests to use.
import ./calendar { first_year }
import ./club { Club }
import ./decisions { Decisions }
import ./dogs { Entry }
import ./phrases { Phrase }
import ./standard { Amendment, Standard }
import ./studbook { Studbook }

// The three phrases in the brief.
pub const classic: List<Phrase> = [:shorter_nose, :level_back, :legs_in_proportion]

pub fn standard_of(clauses: [Phrase]) -> Standard {
  Standard.of(clauses) else panic("not a standard")
}

pub fn club_of(clauses: [Phrase], amendments: [Amendment?], seed: u32 = 1) -> Club {
  Club {
    breed: "Test Hound",
    seed,
    standard: standard_of(clauses),
    rides: amendments.map(amendment => Decisions { amendment }),
  }
}

// The entries of the four males that are born on the farm each year.
pub const farm_males: List<Entry> = [0, 2, 4, 6]

// The same club, with an outcross at a stop that it has ridden on from.
pub fn outcrossed(club: Club, year: Int, sire: Entry = 0) -> Club {
  var crossed = copy club
  crossed.rides[(year - first_year) / 20].farm_sire_entry = sire
  crossed
}

pub fn book_for(club: Club) -> Studbook { club.studbook() else panic("not a club's record") }

pub fn book_of(clauses: [Phrase], amendments: [Amendment?], seed: u32 = 1) -> Studbook {
  book_for(club_of(clauses, amendments, seed: seed))
}

// The classic standard's judges won't have the farm dog's puppies.
pub fn shunned(sire: Entry = 0) -> Club {
  outcrossed(club_of(classic, [none, none, none, none, none]), 1985, sire: sire)
}

// These judges will, since the club asks for room to breathe as it brings him in.
pub fn welcomed(sire: Entry = 0) -> Club {
  amendments: List<Amendment?> = [none, none, none, :reword(:luxurious_coat, :easy_breath), none]
  outcrossed(club_of([:shorter_nose, :luxurious_coat], amendments), 1985, sire: sire)
}

// The classic breed turns to the vet in 1965 and 1985, and comes back from the brink.
pub const in_time: List<Amendment?> = [
  none, none, :reword(:shorter_nose, :easy_breath), :reword(:level_back, :sound_gait), none,
]

// Those amendments, each made one stop later, leave it no sound dog.
pub const too_late: List<Amendment?> = [
  none, none, none, :reword(:shorter_nose, :easy_breath), :reword(:level_back, :sound_gait),
]

// The late amendments are enough with an outcross to Shep X, in the year of the first.
pub fn rescued() -> Club { outcrossed(club_of(classic, too_late), 1985, sire: 2) }

// A shorter nose gives way to nothing to excess in 1965, and that's all.
pub const no_excess_in_1965: List<Amendment?> = [
  none, none, :reword(:shorter_nose, :no_excess), none, none,
]

// These judges keep the merest trace of Flint III's blood.
pub fn trace_of_the_farm() -> Club {
  outcrossed(club_of([:sturdy_build], [none, :reword(:sturdy_build, :rich_color)]), 1945, sire: 2)
}

pub fn century_of(clauses: [Phrase], seed: u32 = 1) -> Studbook {
  book_of(clauses, [none, none, none, none, none], seed: seed)
}

// Records that no player could have made, one for each way of being wrong.
pub fn forged_clubs() -> List<Club> {
  [
    club_of(classic, []),
    club_of(classic, [:add(:merry_tail)]),
    club_of([:shorter_nose, :easy_breath], [none]),
    club_of(classic, [none, :strike(:merry_tail), none]),
    club_of(classic, [none, none, none, none, none, none]),
    Club { ..club_of(classic, [none]), breed: " " },
    Club { ..club_of(classic, [none]), breed: "\u{a0}\u{200b}" },
    outcrossed(club_of(classic, [none]), 1925),
    outcrossed(outcrossed(club_of(classic, [none, none, none]), 1945), 1965),
    outcrossed(club_of(classic, [none, none]), 1945, sire: 1),
    outcrossed(club_of(classic, [none, none]), 1945, sire: 8),
  ]
}
