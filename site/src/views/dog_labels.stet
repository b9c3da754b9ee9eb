// What's said beside a dog's name, in the ring, the stud book and the offer of farm dogs.
import ../rules/blood { blood_of }
import ../rules/calendar { year_of }
import ../rules/dogs { Dog }
import ../rules/generations { Generation }
import ../rules/names { ordinal }

// `show` is that of the year in which the dog was born. A farm dog wasn't at it.
pub fn standing(show: Generation, dog: Dog) -> Text {
  year = year_of(show.number)
  if dog.id.is_farm_dog() { return "Farm dog, born {year}" }
  if show.champion().id == dog.id { return "Champion of {year}" }
  "{ordinal(show.place(dog))} of {show.dogs.size} in {year}"
}

pub view FarmBlood(dog: Dog) {
  if blood_of(dog) is some(blood) { <span class="farm-blood">"{blood.text()} farm blood"</span> }
}
