// The club has a short list of names, and uses them over and over, as royal families do.
import ./dogs { DogId, dogs_per_generation }
import ./farm { dogs_per_farm_generation }

const male_names: List<Text> = [
  "Biscuit", "Monty", "Rufus", "Barnaby", "Percy", "Wellington", "Humphrey", "Otto", "Crumpet",
  "Jasper", "Bertie", "Mungo", "Horace", "Pickle", "Digby", "Angus", "Toffee", "Winston", "Basil",
  "Gus", "Rollo", "Major", "Cedric", "Button", "Fergus", "Alfie", "Conker", "Hector", "Ludo",
  "Norris", "Pip", "Tarquin", "Wilbur", "Bosun", "Dudley", "Chester", "Marmite",
]

const female_names: List<Text> = [
  "Mabel", "Duchess", "Clover", "Winifred", "Poppy", "Hattie", "Marigold", "Olive", "Treacle",
  "Dot", "Beatrix", "Nutmeg", "Agatha", "Posy", "Gertie", "Maud", "Bramble", "Ottilie", "Pearl",
  "Tansy", "Edith", "Pudding", "Cordelia", "Nell", "Myrtle", "Dulcie", "Hazel", "Philippa",
  "Sorrel", "Bunty", "Violet", "Ada", "Truffle", "Iris", "Prudence", "Connie", "Muffin",
]

// The farm has a shorter list of its own.
const farm_male_names: List<Text> = [
  "Shep", "Moss", "Tweed", "Cap", "Glen", "Jock", "Sweep", "Bob", "Mirk", "Hemp", "Tam", "Flint",
  "Laddie",
]

const farm_female_names: List<Text> = [
  "Fly", "Jess", "Meg", "Floss", "Gyp", "Bess", "Tib", "Wren", "Fern", "Kit", "Lark", "Sal",
  "Midge",
]

// No two dogs have the same name, in the club or on the farm.
pub fn name_of(id: DogId) -> Text {
  if id.is_farm_dog() {
    names = if id.is_male() { farm_male_names } else { farm_female_names }
    return next_name(names, ((id.generation - 1) * dogs_per_farm_generation + id.entry) / 2)
  }

  names = if id.is_male() { male_names } else { female_names }
  next_name(names, (id.generation * dogs_per_generation + id.entry) / 2)
}

// `earlier` is how many dogs have been named from this list already.
fn next_name(names: [Text], earlier: Int) -> Text {
  (name, reign) = (names[earlier % names.size], earlier / names.size + 1)
  if reign == 1 { name } else { "{name} {roman(reign)}" }
}

// This is right up to 39, and a century only needs 17.
fn roman(number: Int) -> Text {
  "X".repeat(number / 10)
    + ["", "I", "II", "III", "IV", "V", "VI", "VII", "VIII", "IX"][number % 10]
}

pub fn ordinal(number: Int) -> Text {
  match (number / 10 % 10, number % 10) {
    (1, _) => "{number}th"
    (_, 1) => "{number}st"
    (_, 2) => "{number}nd"
    (_, 3) => "{number}rd"
    else => "{number}th"
  }
}

test "every dog of a century has a name of its own" {
  names = List.filled_by(51 * 24, i => name_of(DogId { generation: i / 24, entry: i % 24 }))
  farm_names = List.filled_by(50 * 8, i => {
    name_of(DogId { generation: 1 + i / 8, entry: i % 8, home: :farm })
  })

  expect Set.of(names + farm_names).size == 1224 + 400
  expect farm_names[0] == "Shep" and farm_names[1] == "Fly" and farm_names[26] == "Shep II"
  expect names[0] == "Biscuit" and names[1] == "Mabel" and names[74] == "Biscuit II"
  expect names[13 * 74 + 1] == "Mabel XIV"
}

expect [1, 2, 3, 4, 11, 12, 13, 21, 24].map(ordinal).join(" ")
  == "1st 2nd 3rd 4th 11th 12th 13th 21st 24th"
