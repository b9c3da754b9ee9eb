// All that the player has decided. This is what's saved, since the stud book follows from it.
import json { Json }
import ./calendar { Floor, top_floor }
import ./decisions { Decisions }
import ./phrases { Topic }
import ./standard { Standard }
import ./studbook { Studbook, follows, in_force_after }

pub const max_name_length = 30

// Nobody thinks of asking a vet until there's something wrong.
pub const founding_topics: List<Topic> = [:head, :body, :legs, :finish]

pub type BreedName = Text where 1 <= it.char_count() <= max_name_length

// `rides` has what was decided before each ride, so a floor is an index into it.
pub data Club { breed: BreedName, seed: u32, standard: Standard, rides: List<Decisions> = [] }
pub Club is Json

// This is none for a record that no player could have made.
pub fn Club.studbook(self) -> Studbook? {
  // A link can hold any record. The recursion is one call deep for each ride.
  claim never panics except ["deep recursion"]
  claim terminates
  claim (result is not none) == @could_be_played()
  claim if result is some(book) { is_record_of(book, @standard, @rides) and book.seed == @seed }

  if not @began_in_the_lobby() or @rides.size > top_floor { return none }
  replay(@seed, @standard, @rides)
}

spec fn Club.could_be_played(self) -> Bool {
  1 <= @rides.size <= 5
    and @breed == @breed.trim()
    and not @breed.is_blank()
    and @rides[0].amendment is none
    and not @standard.clauses.any(phrase => phrase is :easy_breath | :sound_gait | :no_excess)
    and standard_after(@standard, @rides) is not none
    and has_lawful_outcross(@rides)
}

// There's at most one, it isn't in 1925, and its sire is one of the farm's four males.
spec fn has_lawful_outcross(rides: [Decisions]) -> Bool {
  every stop, ride in rides {
    if ride.farm_sire_entry is some(entry) {
      stop > 0
        and entry is 0 | 2 | 4 | 6
        and every earlier in 0..stop { rides[earlier].farm_sire_entry is none }
    }
  }
}

// This is none if any amendment doesn't fit the standard that it was made to.
spec fn standard_after(founding: Standard, rides: [Decisions]) -> Standard? {
  decreases rides.size

  last = rides.last() else return founding
  before = try standard_after(founding, rides[..rides.size - 1])
  if last.amendment is some(amendment) { before.amended(amendment) } else { before }
}

// The first show goes by the founding standard. Each ride's ten shows go by the standard of the
// stop that it left, with that ride's amendment and no other change. The book has just the outcross
// that was chosen.
spec fn is_record_of(book: Studbook, founding: Standard, rides: [Decisions]) -> Bool {
  book.floor == rides.size
    and book.generations[0].standard == founding
    and (every stop, ride in rides {
      ride.farm_sire_entry
        == if book.outcross is some(made) and made.floor == stop {
          some(made.farm_sire.id.entry)
        } else {
          none
        }
    })
    and every stop, ride in rides {
      every number in 10 * stop + 1..=10 * stop + 10 {
        follows(
          book.generations[10 * stop].standard,
          ride.amendment,
          book.generations[number].standard,
        )
      }
    }
}

// The lobby trims the name, fills in a blank one and offers only some phrases, and signing there
// starts the first ride.
fn Club.began_in_the_lobby(self) -> Bool {
  @breed == @breed.trim()
    and not @breed.is_blank()
    and @standard.clauses.all(phrase => founding_topics.has(phrase.topic))
    and @rides.first() == Decisions {}
}

pub fn Club.after_ride(self, decided: Decisions) -> Club {
  // Below the roof, a ride is only refused for an amendment that doesn't fit, or a farm dog who
  // isn't on offer.
  claim if @studbook() is some(before) {
    (result.studbook() is not none)
      == (before.floor < 5
        and in_force_after(before.standard(), decided.amendment) is not none
        and (if decided.farm_sire_entry is some(entry) { before.offers(entry) }))
  }

  // The page works the stud book out afresh after each ride, and still nothing earlier changes.
  claim if @studbook() is some(before) and result.studbook() is some(after) {
    after.generations.starts_with(before.generations)
      and after.floor == before.floor + 1
      and follows(before.standard(), decided.amendment, after.standard())
  }

  Club { ..self, rides: @rides + [decided] }
}

// Every screen learns what was decided when from these three, and their claims tie that to the stud
// book. Nothing is on record for a stop until the club has ridden on from it.
pub fn Club.decided_at(self, floor: Floor) -> Decisions {
  claim if @studbook() is some(book) {
    if floor < book.floor {
      next = book.generations[10 * floor + 1]
      follows(book.generations[10 * floor].standard, result.amendment, next.standard)
        and result.farm_sire(floor) == next.farm_sire?.id
    } else {
      result == Decisions {}
    }
  }

  @rides.get(floor) else Decisions {}
}

// The stops below this floor at which the standard was amended.
pub fn Club.amendments_before(self, floor: Floor) -> List<Floor> {
  claim every stop: Floor {
    result.has(stop) == (stop < floor and @decided_at(stop).amendment is not none)
  }

  List.filled_by(floor, stop => Floor(stop)).filter(stop => @decided_at(stop).amendment is not none)
}

// The stop below this floor at which the club outcrossed.
pub fn Club.outcross_before(self, floor: Floor) -> Floor? {
  claim if @studbook() is some(book) {
    result
      == if book.outcross is some(made) and made.floor < floor { some(made.floor) } else { none }
  }

  for stop in 0..floor {
    if @decided_at(stop).farm_sire_entry is not none { return stop }
  }

  none
}

// The club as it was on reaching a floor, which settles every dog that can be seen from there.
pub fn Club.as_of(self, floor: Floor) -> Club {
  require floor <= @rides.size

  Club { ..self, rides: @rides[..floor].list() }
}

// The same club, had its founder never changed a word.
pub fn Club.unamended(self) -> Club {
  Club { ..self, rides: @rides.map(ride => Decisions { ..ride, amendment: none }) }
}

// The same club, had its founder never gone to the farm.
pub fn Club.uncrossed(self) -> Club {
  Club { ..self, rides: @rides.map(ride => Decisions { ..ride, farm_sire_entry: none }) }
}

fn replay(seed: u32, standard: Standard, rides: [Decisions]) -> Studbook? {
  claim (result is not none)
    == (rides.size <= 5
      and standard_after(standard, rides) is not none
      and has_lawful_outcross(rides))
  claim if result is some(book) { book.standard() == standard_after(standard, rides) }
  claim if result is some(book) { is_record_of(book, standard, rides) and book.seed == seed }
  decreases rides.size

  last = rides.last() else return Studbook(seed, standard)
  var book = try replay(seed, standard, rides[..rides.size - 1])
  if book.ride(last) { book } else { none }
}

// No amendment or outcross can alter an earlier generation, whoever wrote the record.
pub proof fn history_stands(seed: u32, standard: Standard, rides: [Decisions]) {
  require rides.size > 0
  claim if replay(seed, standard, rides) is some(after) {
    replay(seed, standard, rides[..rides.size - 1]) is some(before)
      and after.generations.starts_with(before.generations)
  }
}
