// The whole record of a breed, which only ever grows.
import random { Rng }
import ./calendar { Floor, generation_at, generations_per_ride, top_floor }
import ./decisions { Decisions }
import ./dogs { Dog, DogId, Entry }
import ./farm { Farm, dogs_per_farm_generation, is_farm_male }
import ./generations { Generation, descends_from, is_bred_from_winners }
import ./standard { Amendment, Standard, is_amended_by }

// The stop at which a farm dog was brought in, and the farm that his pedigree runs through.
pub data Outcross { floor: Floor, farm_sire: Dog, farm: Farm }

// There's room for just one outcross, which is how a century allows just one.
pub type Studbook {
  pub readonly seed: u32,
  pub readonly generations: List<Generation>,
  pub readonly floor: Floor,
  pub readonly outcross: Outcross? = none,
  rng: Rng,
}
  claim @generations.size == @floor * generations_per_ride + 1
  claim every number, generation in @generations { generation.number == number }
  // Every dog after the foundation stock has both of its parents in the generation before.
  claim every number in 1..@generations.size {
    descends_from(@generations[number], @generations[number - 1])
  }
  // Those parents were chosen by the ranking at their own show.
  claim every number in 1..@generations.size {
    is_bred_from_winners(@generations[number], @generations[number - 1])
  }
  // The farm dog is one of his year's males, on the farm that the seed alone makes.
  claim if @outcross is some(made) {
    1 <= made.floor < @floor
      and made.farm == Farm(@seed)
      and is_farm_male(made.farm_sire.id.entry)
      and made.farm_sire == made.farm.generations[10 * made.floor][made.farm_sire.id.entry]
  }
  // He sires puppies in the generation after his stop, and no farm dog does in any other.
  claim every number, generation in @generations {
    generation.farm_sire
      == if @outcross is some(made) and number == 10 * made.floor + 1 {
        some(made.farm_sire)
      } else {
        none
      }
  }
  // There's no farm blood in the club unless, and until, it outcrosses.
  claim every number, generation in @generations {
    (@outcross is some(made) and number > 10 * made.floor)
      or every dog in generation.dogs { dog.farm_lines == 0 }
  }
  // The standard only changes just after a stop.
  claim every number in 1..@generations.size {
    (number - 1) % generations_per_ride == 0
      or @generations[number].standard == @generations[number - 1].standard
  }
  // Nothing that has been recorded ever changes.
  claim every method { @generations.starts_with(old @generations) }

pub fn Studbook.new(seed: u32, standard: Standard) -> Studbook {
  claim result.floor == 0 and result.generations[0].standard == standard
  claim result.seed == seed and result.outcross is none

  var rng = random.new(seed)
  founders = Generation.founders(standard, edit rng)
  Studbook { seed, generations: [founders], floor: 0, rng }
}

// The standard as it stands now.
pub fn Studbook.standard(self) -> Standard { @generations[@generations.size - 1].standard }

// A club may outcross once, at a stop from 1945 to 2005.
pub fn Studbook.may_outcross(self) -> Bool { 0 < @floor < top_floor and @outcross is none }

// The farm dog who has this entry among this year's is one that the club may choose.
pub fn Studbook.offers(self, entry: Entry) -> Bool { @may_outcross() and is_farm_male(entry) }

// Goes up one floor, and returns false if that's the roof, the amendment makes no sense or the farm
// dog isn't on offer. The amendment is in force from the next show on, since this year's has
// already been judged.
pub fn Studbook.ride(edit self, decided: Decisions) -> Bool {
  spec before = old @standard()
  claim result
    == (old @floor < top_floor
      and in_force_after(before, decided.amendment) is not none
      and (if decided.farm_sire_entry is some(entry) { (old self).offers(entry) }))
  claim if result { @floor == old @floor + 1 } else { identical(self, old self) }
  claim every number in old @generations.size..@generations.size {
    follows(before, decided.amendment, @generations[number].standard)
  }

  claim if result { @standard() == in_force_after(before, decided.amendment) }
  claim @seed == old @seed
  claim if result and decided.farm_sire_entry is some(entry) {
    @outcross is some(made) and made.floor == old @floor and made.farm_sire.id.entry == entry
  } else {
    @outcross == old @outcross
  }

  if @floor == top_floor { return false }
  standard = in_force_after(@standard(), decided.amendment) else return false
  var farm_sire: Dog? = none
  if decided.farm_sire_entry is some(entry) {
    if not @offers(entry) { return false }
    farm = Farm(@seed)
    chosen = farm.generations[generation_at(@floor)][entry]
    farm_sire = chosen
    @outcross = Outcross { floor: @floor, farm_sire: chosen, farm }
  }

  for _ in 0..generations_per_ride {
    // Only the first of these generations gets the farm dog.
    next =
      @generations[@generations.size - 1].bred(standard, edit @rng, farm_sire: farm_sire.take())
    @generations.push(next)
  }

  @floor += 1
  true
}

// `after` is `before` with this amendment, if there is one, and with no other change.
pub spec fn follows(before: Standard, amendment: Amendment?, after: Standard) -> Bool {
  if amendment is some(change) { is_amended_by(before, after, change) } else { after == before }
}

pub fn in_force_after(standard: Standard, amendment: Amendment?) -> Standard? {
  if amendment is some(change) { standard.amended(change) } else { standard }
}

// The generation that's on show when the doors open at a floor.
pub fn Studbook.at(self, floor: Floor) -> read Generation {
  require floor <= @floor
  claim result.number == 10 * floor and result == @generations[result.number]

  @generations[generation_at(floor)]
}

// The farm's dogs come into the record with the outcross.
fn Studbook.has(self, id: DogId) -> Bool {
  id.generation < @generations.size
    and (not id.is_farm_dog()
      or (@outcross is not none and id.generation > 0 and id.entry < dogs_per_farm_generation))
}

pub fn Studbook.dog(self, id: DogId) -> read Dog {
  require @has(id)
  claim result.id == id

  if id.is_farm_dog() and @outcross is some(made) {
    return made.farm.generations[id.generation][id.entry]
  }

  @generations[id.generation].dogs[id.entry]
}

// No pedigree has a gap in it before 1925, in the club or on the farm.
pub proof fn parents_are_on_record(book: Studbook, id: DogId) {
  require book.has(id) and id.generation > 0
  claim book.dog(id).parents is some(parents)
    and book.has(parents.sire)
    and book.has(parents.dam)
    and parents.sire.generation == id.generation - 1
    and parents.dam.generation == id.generation - 1
}
