// The whole record of a breed, which only ever grows.
import random { Rng }
import ./dogs { Dog, DogId, dogs_per_generation, founder }
import ./generations { Generation, descends_from, is_bred_from_winners }
import ./standard { Amendment, Standard, is_amended_by }

pub const first_year = 1925
pub const years_per_generation = 2
pub const generations_per_ride = 10
pub const top_floor = 5

// The elevator's stops. The ground floor is the year in which the club was founded.
pub type Floor = Int where 0 <= it <= top_floor

pub fn year_of(generation: Int) -> Int { first_year + generation * years_per_generation }

pub fn year_at(floor: Int) -> Int { year_of(floor * generations_per_ride) }

pub type Studbook {
  pub readonly generations: List<Generation>,
  pub readonly floor: Floor,
  rng: Rng,
}
  claim @generations.size == @floor * generations_per_ride + 1
  claim every number, generation in @generations { generation.number == number }
  // Every dog after the foundation stock has both of its parents in the generation before.
  claim every number in 1..@generations.size {
    descends_from(@generations[number], @generations[number - 1])
  }
  // Those parents were chosen by the ranking at their own show.
  claim every number in 1..@generations.size {
    is_bred_from_winners(@generations[number], @generations[number - 1])
  }
  // The standard only changes just after a stop.
  claim every number in 1..@generations.size {
    (number - 1) % generations_per_ride == 0
      or @generations[number].standard == @generations[number - 1].standard
  }
  // Nothing that has been recorded ever changes.
  claim every method { @generations.starts_with(old @generations) }

pub fn Studbook.new(seed: u32, standard: Standard) -> Studbook {
  claim result.floor == 0 and result.generations[0].standard == standard

  var rng = random.new(seed)
  founders = Generation.founders(standard, edit rng)
  Studbook { generations: [founders], floor: 0, rng }
}

// The dogs that a club with this seed begins with, whatever its standard.
pub fn foundation_stock(seed: u32) -> List<Dog> {
  var rng = random.new(seed)
  List.filled_by(dogs_per_generation, entry => founder(entry, edit rng))
}

// The standard as it stands now.
pub fn Studbook.standard(self) -> Standard { @generations[@generations.size - 1].standard }

// Goes up one floor, and returns false if that's the roof or the amendment makes no sense. The
// amendment is in force from the next show on, since this year's has already been judged.
pub fn Studbook.ride(edit self, amendment: Amendment?) -> Bool {
  spec before = old @standard()
  claim result == (old @floor < top_floor and in_force_after(before, amendment) is not none)
  claim if result { @floor == old @floor + 1 } else { identical(self, old self) }
  claim every number in old @generations.size..@generations.size {
    follows(before, amendment, @generations[number].standard)
  }

  claim if result { @standard() == in_force_after(before, amendment) }

  if @floor == top_floor { return false }
  standard = in_force_after(@standard(), amendment) else return false
  for _ in 0..generations_per_ride {
    next = @generations[@generations.size - 1].bred(standard, edit @rng)
    @generations.push(next)
  }

  @floor += 1
  true
}

// `after` is `before` with this amendment, if there is one, and with no other change.
pub spec fn follows(before: Standard, amendment: Amendment?, after: Standard) -> Bool {
  if amendment is some(change) { is_amended_by(before, after, change) } else { after == before }
}

pub fn in_force_after(standard: Standard, amendment: Amendment?) -> Standard? {
  if amendment is some(change) { standard.amended(change) } else { standard }
}

// The generation that's on show when the doors open at a floor.
pub fn Studbook.at(self, floor: Floor) -> read Generation {
  require floor <= @floor
  claim result.number == 10 * floor and result == @generations[result.number]

  @generations[floor * generations_per_ride]
}

pub fn Studbook.dog(self, id: DogId) -> read Dog {
  require id.generation < @generations.size
  claim result.id == id

  @generations[id.generation].dogs[id.entry]
}
