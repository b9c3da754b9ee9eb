// The club has a short list of names, and uses them over and over, as royal families do.
import ./dogs { DogId, dogs_per_generation }

const male_names: List<Text> = [
  "Biscuit", "Monty", "Rufus", "Barnaby", "Percy", "Wellington", "Humphrey", "Otto", "Crumpet",
  "Jasper", "Bertie", "Mungo", "Horace", "Pickle", "Digby", "Angus", "Toffee", "Winston", "Basil",
  "Gus", "Rollo", "Major", "Cedric", "Button", "Fergus", "Alfie", "Conker", "Hector", "Ludo",
  "Norris", "Pip", "Tarquin", "Wilbur", "Bosun", "Dudley", "Chester", "Marmite",
]

const female_names: List<Text> = [
  "Mabel", "Duchess", "Clover", "Winifred", "Poppy", "Hattie", "Marigold", "Olive", "Treacle",
  "Dot", "Beatrix", "Nutmeg", "Agatha", "Posy", "Gertie", "Maud", "Bramble", "Ottilie", "Pearl",
  "Tansy", "Edith", "Pudding", "Cordelia", "Nell", "Myrtle", "Dulcie", "Hazel", "Philippa",
  "Sorrel", "Bunty", "Violet", "Ada", "Truffle", "Iris", "Prudence", "Connie", "Muffin",
]

// No two dogs in a stud book have the same name.
pub fn name_of(id: DogId) -> Text {
  names = if id.is_male() { male_names } else { female_names }
  earlier = (id.generation * dogs_per_generation + id.entry) / 2
  (name, reign) = (names[earlier % names.size], earlier / names.size + 1)
  if reign == 1 { name } else { "{name} {roman(reign)}" }
}

// This is right up to 39, and a century only needs 17.
fn roman(number: Int) -> Text {
  "X".repeat(number / 10)
    + ["", "I", "II", "III", "IV", "V", "VI", "VII", "VIII", "IX"][number % 10]
}

pub fn ordinal(number: Int) -> Text {
  match (number / 10 % 10, number % 10) {
    (1, _) => "{number}th"
    (_, 1) => "{number}st"
    (_, 2) => "{number}nd"
    (_, 3) => "{number}rd"
    else => "{number}th"
  }
}

test "every dog of a century has a name of its own" {
  names = List.filled_by(51 * 24, i => name_of(DogId { generation: i / 24, entry: i % 24 }))
  expect Set.of(names).size == 1224
  expect names[0] == "Biscuit" and names[1] == "Mabel" and names[74] == "Biscuit II"
  expect names[13 * 74 + 1] == "Mabel XIV"
}

expect [1, 2, 3, 4, 11, 12, 13, 21, 24].map(ordinal).join(" ")
  == "1st 2nd 3rd 4th 11th 12th 13th 21st 24th"
