// Farm blood, as the page reports it.
import ./calendar { Floor, generation_at, last_generation }
import ./dogs { Dog, dogs_per_generation, lines_behind }
import ./generations { Generation }
import ./studbook { Studbook }

const most_lines = dogs_per_generation << last_generation

// An exact share, which is only rounded to be shown.
pub data Blood { farm_lines: Int, lines: Int } where 0 < farm_lines <= lines <= most_lines

// This is none for a dog that has no farm blood.
pub fn blood_of(dog: Dog) -> Blood? {
  claim (result is none) == (dog.farm_lines == 0)
  claim if result is some(blood) {
    blood.farm_lines == dog.farm_lines and blood.lines == lines_behind(dog.id.generation)
  }

  if dog.farm_lines == 0 { return none }
  Blood { farm_lines: dog.farm_lines, lines: lines_behind(dog.id.generation) }
}

// This is none if no dog at the show has any.
fn average_blood(show: Generation) -> Blood? {
  claim (result is none) == is_pure(show)
  claim if result is some(blood) { is_average_of(blood, show) }

  farm_lines = show.dogs.sum(dog => dog.farm_lines)
  if farm_lines == 0 { return none }
  Blood { farm_lines, lines: dogs_per_generation * lines_behind(show.number) }
}

spec fn is_pure(show: Generation) -> Bool {
  every dog in show.dogs { dog.farm_lines == 0 }
}

spec fn is_average_of(blood: Blood, show: Generation) -> Bool {
  blood.farm_lines == show.dogs.sum(dog => dog.farm_lines)
    and blood.lines == 24 * lines_behind(show.number)
}

// What has come of the outcross: the average dog's farm blood, or the first show without any.
pub type Legacy = remains(Blood) | bred_out(generation: Size)

// This is none until the stop after the outcross.
pub fn legacy_at(book: Studbook, floor: Floor) -> Legacy? {
  require floor <= book.floor
  claim (result is not none) == (book.outcross is some(made) and made.floor < floor)
  claim if result is some(:remains(blood)) { is_average_of(blood, book.at(floor)) }
  claim if result is some(:bred_out(first)) and book.outcross is some(made) {
    10 * made.floor < first <= 10 * floor
      and is_pure(book.at(floor))
      and is_pure(book.generations[first])
      and every number in 10 * made.floor + 1..first { not is_pure(book.generations[number]) }
  }

  made = try book.outcross
  if floor <= made.floor { return none }
  if average_blood(book.at(floor)) is some(blood) { return :remains(blood) }
  for number in generation_at(made.floor) + 1..generation_at(floor) {
    if average_blood(book.generations[number]) is none { return :bred_out(number) }
  }

  :bred_out(generation_at(floor))
}

// The outcross was made at the stop before this one, and some of its blood remains.
pub fn has_new_blood(book: Studbook, floor: Floor) -> Bool {
  require floor <= book.floor
  claim result
    == (book.outcross is some(made) and made.floor + 1 == floor and not is_pure(book.at(floor)))

  book.outcross?.floor == floor - 1 and legacy_at(book, floor) is some(:remains(_))
}

// The nearest whole percent, with halves up.
fn Blood.percent(self) -> Int {
  claim (2 * result - 1) * @lines <= 200 * @farm_lines < (2 * result + 1) * @lines

  (200 * @farm_lines + @lines) / (2 * @lines)
}

pub fn Blood.text(self) -> Text {
  if @percent() == 0 { "under 1%" } else { "{@percent()}%" }
}
