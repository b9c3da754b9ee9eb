// Farm blood, as the page reports it.
import ./dogs { Dog, dogs_per_generation, last_generation, lines_behind }

const most_lines = dogs_per_generation << last_generation

// An exact share, which is only rounded to be shown.
pub data Blood { farm_lines: Int, lines: Int } where 0 < farm_lines <= lines <= most_lines

// This is none for a dog that has no farm blood.
pub fn blood_of(dog: Dog) -> Blood? {
  claim (result is none) == (dog.farm_lines == 0)
  claim if result is some(blood) {
    blood.farm_lines == dog.farm_lines and blood.lines == lines_behind(dog.id.generation)
  }

  if dog.farm_lines == 0 { return none }
  Blood { farm_lines: dog.farm_lines, lines: lines_behind(dog.id.generation) }
}

// The nearest whole percent, with halves up.
fn Blood.percent(self) -> Int {
  claim (2 * result - 1) * @lines <= 200 * @farm_lines < (2 * result + 1) * @lines

  (200 * @farm_lines + @lines) / (2 * @lines)
}

pub fn Blood.text(self) -> Text {
  if @percent() == 0 { "under 1%" } else { "{@percent()}%" }
}
