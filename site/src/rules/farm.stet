// The foundation stock's other descendants, whom nobody has judged or improved.
import random { Rng }
import ./calendar { last_generation }
import ./dogs { Dog, DogId, Entry, foundation_stock, is_puppy_of, puppy }
import ./generations { sexes_alternate }
import ./traits { Trait }

pub const dogs_per_farm_generation = 8

// The farmer breeds from only this many of each sex.
const stud_count = 2

// The first generation is the foundation stock, which is in the club's book too.
pub type Farm { pub readonly generations: List<List<Dog>> }
  claim @generations.size == last_generation + 1
  claim every number, dogs in @generations { is_generation(dogs, number) }
  // Every farm dog is the puppy of a male and a female that the farmer kept from the generation
  // before.
  claim every number in 1..@generations.size {
    every dog in @generations[number] { is_bred_from_plainest(dog, @generations[number - 1]) }
  }

// A farm is made from the seed and nothing else, so no decision of the player's can reach it.
pub fn Farm.new(seed: u32) -> Farm {
  claim result.generations[0] == foundation_stock(seed)

  // The club draws from stream 0.
  var rng = random.stream(seed, 1)
  var generations: List<List<Dog>> = [foundation_stock(seed)]
  for number in 1..=last_generation {
    generations.push(bred(generations[number - 1], number, edit rng))
  }

  Farm { generations }
}

// The males that were born on the farm in one generation.
pub fn Farm.males(self, number: Size) -> List<Dog> {
  require 1 <= number <= last_generation

  @generations[number].filter(dog => dog.id.is_male())
}

// One of those males has this entry.
pub fn is_farm_male(entry: Entry) -> Bool { entry < dogs_per_farm_generation and entry % 2 == 0 }

fn bred(earlier: [Dog], number: Size, edit rng: Rng) -> List<Dog> {
  require 1 <= number <= last_generation
  proved require is_generation(earlier, number - 1)
  claim is_generation(result, number)
  claim every dog in result { is_bred_from_plainest(dog, earlier) }

  proof sexes_alternate(earlier)
  sires = plainest_first(earlier.filter(dog => dog.id.is_male()))
  dams = plainest_first(earlier.filter(dog => not dog.id.is_male()))
  var dogs = List<Dog>()
  for entry in 0..dogs_per_farm_generation {
    sire = sires[rng.below(stud_count)]
    dam = dams[rng.below(stud_count)]
    dogs.push(puppy(DogId { generation: number, entry, home: :farm }, sire, dam, edit rng))
  }

  dogs
}

fn plainest_first(dogs: [Dog]) -> List<Dog> {
  claim is_permutation(result, dogs)
  claim every later in 0..result.size {
    every earlier in 0..later { not comes_before(result[later], result[earlier]) }
  }

  dogs.sorted_by(dog => (total_excess(dog), dog.id.entry))
}

fn total_excess(dog: Dog) -> Int {
  claim result == distance(dog)

  Trait.all.sum(trait => dog.body.excess(trait))
}

spec fn is_generation(dogs: [Dog], number: Int) -> Bool {
  dogs.size == (if number == 0 { 24 } else { 8 }) and every entry, dog in dogs {
    dog.id.generation == number and dog.id.entry == entry and dog.id.is_farm_dog() == (number > 0)
  }
}

spec fn is_bred_from_plainest(dog: Dog, earlier: [Dog]) -> Bool {
  parents = dog.parents else return false
  sire = earlier.get(parents.sire.entry) else return false
  dam = earlier.get(parents.dam.entry) else return false
  sire.id.is_male()
    and not dam.id.is_male()
    and is_kept(sire, earlier)
    and is_kept(dam, earlier)
    and is_puppy_of(dog, sire, dam)
}

// At most one other dog of its sex is plainer than this one.
spec fn is_kept(dog: Dog, dogs: [Dog]) -> Bool {
  every one in dogs {
    every other in dogs {
      if is_plainer_rival(one, dog) and is_plainer_rival(other, dog) { one == other }
    }
  }
}

spec fn is_plainer_rival(rival: Dog, dog: Dog) -> Bool {
  rival.id.is_male() == dog.id.is_male() and comes_before(rival, dog)
}

spec fn comes_before(one: Dog, other: Dog) -> Bool {
  (ours, theirs) = (distance(one), distance(other))
  ours < theirs or (ours == theirs and one.id.entry < other.id.entry)
}

spec fn distance(dog: Dog) -> Int {
  Trait.all.sum(trait => (dog.body.level(trait) - trait.ordinary).abs())
}
