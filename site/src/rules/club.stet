// All that the player has decided. This is what's saved, since the stud book follows from it.
import json { Json }
import ./phrases { Topic }
import ./standard { Amendment, Standard }
import ./studbook { Studbook, top_floor }

pub const max_name_length = 30

// Nobody thinks of asking a vet until there's something wrong.
pub const founding_topics: List<Topic> = [:head, :body, :legs, :finish]

pub type BreedName = Text where 1 <= it.char_count() <= max_name_length

// One trip between floors, and the amendment that was made before it.
pub data Ride { amendment: Amendment? = none }
pub Ride is Json

pub data Club { breed: BreedName, seed: u32, standard: Standard, rides: List<Ride> = [] }
pub Club is Json

// This is none for a record that no player could have made.
pub fn Club.studbook(self) -> Studbook? {
  if not @began_in_the_lobby() or @rides.size > top_floor { return none }
  replay(@seed, @standard, @rides)
}

// The lobby trims the name and offers only some phrases, and signing there starts the first ride.
fn Club.began_in_the_lobby(self) -> Bool {
  @breed == @breed.trim()
    and @standard.clauses.all(phrase => founding_topics.has(phrase.topic))
    and @rides.first() == Ride { amendment: none }
}

pub fn Club.after_ride(self, amendment: Amendment?) -> Club {
  Club { ..self, rides: @rides + [Ride { amendment }] }
}

// The same club, had its founder never changed a word.
pub fn Club.unamended(self) -> Club { Club { ..self, rides: @rides.map(_ => Ride {}) } }

fn replay(seed: u32, standard: Standard, rides: [Ride]) -> Studbook? {
  decreases rides.size

  last = rides.last() else return Studbook(seed, standard)
  var book = try replay(seed, standard, rides[..rides.size - 1])
  if book.ride(last.amendment) { book } else { none }
}

// The page works the stud book out afresh after each ride, and still no amendment can alter an
// earlier generation.
pub proof fn history_stands(seed: u32, standard: Standard, rides: [Ride]) {
  require rides.size > 0
  claim if replay(seed, standard, rides) is some(after) {
    replay(seed, standard, rides[..rides.size - 1]) is some(before)
      and after.generations.starts_with(before.generations)
  }
}
