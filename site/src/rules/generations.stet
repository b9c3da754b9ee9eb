// One generation of the breed: the show at which it's judged, and the puppies that follow.
import random { Rng }
import ./calendar { last_generation }
import ./dogs { Dog, DogId, dogs_per_generation, draw_founders, is_puppy_of, puppy }
import ./phrases { mark }
import ./standard { Standard }

// Breeders use only the best few of each sex, and the better placed they are, the more often.
pub const stud_count = 4

const stud_tickets = [0, 0, 0, 0, 1, 1, 1, 2, 2, 3]

// A farm dog who's brought in sires this many puppies, which are the earliest born.
const crossbred_count = 12

// `standard` is the one that was in force at this generation's show. `farm_sire` isn't one of its
// dogs, but the farm dog who sired half of them, if they came of an outcross.
pub type Generation {
  pub readonly number: Size,
  pub readonly standard: Standard,
  pub readonly dogs: List<Dog>,
  pub readonly farm_sire: Dog? = none,
}
  claim @dogs.size == dogs_per_generation
  claim every entry, dog in @dogs { dog.id.generation == @number and dog.id.entry == entry }
  // No farm dog is ever shown.
  claim every dog in @dogs { not dog.id.is_farm_dog() }

pub fn Generation.founders(standard: Standard, edit rng: Rng) -> Generation {
  claim result.number == 0 and result.standard == standard and result.farm_sire is none

  Generation { number: 0, standard, dogs: draw_founders(edit rng) }
}

pub fn Generation.points(self, dog: Dog) -> Int {
  claim result == @total(dog)

  @standard.points(dog.body)
}

// All the dogs, best first. Those with equal points stand in order of birth.
pub fn Generation.ranking(self) -> List<Dog> {
  claim is_permutation(result, @dogs)
  claim every later in 0..result.size {
    every earlier in 0..later { @stands_before(result[earlier], result[later]) }
  }

  @dogs.sorted_by(dog => (-@points(dog), dog.id.entry))
}

// This spells the marks out, so that it depends on nothing but the clauses.
spec fn Generation.total(self, dog: Dog) -> Int {
  @standard.clauses.sum(phrase => mark(phrase, dog.body))
}

spec fn Generation.stands_before(self, one: Dog, other: Dog) -> Bool {
  (ours, theirs) = (@total(one), @total(other))
  ours > theirs or (ours == theirs and one.id.entry <= other.id.entry)
}

pub fn Generation.champion(self) -> Dog {
  claim @dogs.has(result) and result == @ranking()[0]
  claim every dog in @dogs { @points(dog) <= @points(result) }

  @ranking()[0]
}

// Dogs with equal points share a place.
pub fn Generation.place(self, dog: Dog) -> Int {
  claim result == 1 + @dogs.count(other => @total(other) > @total(dog))
  claim if @dogs.has(dog) { 1 <= result <= 24 }

  1 + @dogs.count(other => @points(other) > @points(dog))
}

// No dog is placed behind one with fewer marks, or apart from one with the same.
pub proof fn places_follow_the_marks(show: Generation, one: Dog, other: Dog) {
  require show.dogs.has(one) and show.dogs.has(other)
  claim (show.place(one) < show.place(other)) == (show.total(one) > show.total(other))
  claim show.place(show.champion()) == 1
}

// The next generation, which will be judged by `standard`. Its parents were chosen at this show,
// apart from any farm dog.
pub fn Generation.bred(
  self,
  standard: Standard,
  edit rng: Rng,
  farm_sire: Dog? = none,
) -> Generation {
  require @number < last_generation
  require if farm_sire is some(dog) { dog.id.is_male() and dog.id.generation == @number }
  claim result.number == @number + 1
    and result.standard == standard
    and result.farm_sire == farm_sire
  claim descends_from(result, self)
  claim is_bred_from_winners(result, self)

  ranking = @ranking()
  sires = ranking.filter(dog => dog.id.is_male())
  dams = ranking.filter(dog => not dog.id.is_male())
  proof sexes_alternate(@dogs)
  prove sires.size == 12 and dams.size == 12
  number = @number + 1
  var dogs = List<Dog>()
  for entry in 0..dogs_per_generation {
    invariant every dog in dogs {
      has_parents_in(dog, self, if dog.id.entry < 12 { farm_sire } else { none })
    }

    // The club's sire is drawn even if he isn't used, so that an outcross moves no other draw.
    club_sire = choose_stud(sires, edit rng)
    sire = if farm_sire is some(dog) and entry < crossbred_count { dog } else { club_sire }
    dam = choose_stud(dams, edit rng)
    dogs.push(puppy(DogId { generation: number, entry }, sire, dam, edit rng))
  }

  Generation { number, standard, dogs, farm_sire }
}

// Half of each generation is male, so there are always enough of each sex to breed from.
pub proof fn sexes_alternate(dogs: [Dog]) {
  require every entry, dog in dogs { dog.id.entry == entry }
  claim dogs.count(dog => dog.id.is_male()) == (dogs.size + 1) / 2
  claim dogs.count(dog => not dog.id.is_male()) == dogs.size / 2

  if dogs.size > 0 { sexes_alternate(dogs[..dogs.size - 1]) }
}

pub spec fn is_bred_from_winners(later: Generation, earlier: Generation) -> Bool {
  every dog in later.dogs {
    dog.parents is some(parents)
      and (later.farm_sire_of(dog) is not none or earlier.is_at_stud(parents.sire))
      and earlier.is_at_stud(parents.dam)
  }
}

// An outcross's farm dog sires the twelve earliest born, and no others.
spec fn Generation.farm_sire_of(self, dog: Dog) -> Dog? {
  if dog.id.entry < 12 { @farm_sire } else { none }
}

// This dog is among the first four of its sex in the ranking.
spec fn Generation.is_at_stud(self, id: DogId) -> Bool {
  rivals = if id.is_male() {
    @ranking().filter(dog => dog.id.is_male())
  } else {
    @ranking().filter(dog => not dog.id.is_male())
  }

  any i in 0..4 { i < rivals.size and rivals[i].id == id }
}

fn choose_stud(best_first: [Dog], edit rng: Rng) -> Dog {
  require best_first.size >= stud_count
  claim any i in 0..stud_count { i < best_first.size and best_first[i] == result }

  best_first[stud_tickets[rng.below(stud_tickets.size)]]
}

// Every dog of the later generation is the puppy of a female of the earlier one, and of a male of
// it or the farm dog.
pub spec fn descends_from(later: Generation, earlier: Generation) -> Bool {
  every dog in later.dogs { has_parents_in(dog, earlier, later.farm_sire_of(dog)) }
}

spec fn has_parents_in(dog: Dog, earlier: Generation, farm_sire: Dog?) -> Bool {
  parents = dog.parents else return false
  sire = farm_sire else earlier.dogs[parents.sire.entry]
  parents.sire.is_male()
    and not parents.dam.is_male()
    and is_puppy_of(dog, sire, earlier.dogs[parents.dam.entry])
}
