import ./health { examine }
import ./helpers { book_of, century_of, classic }
import ./traits { Trait }

fn average(generation: Generation, trait: Trait) -> Int {
  generation.dogs.sum(dog => dog.body.level(trait)) / 24
}

test "five rides make a century, and there's no sixth" {
  var book = century_of(classic)
  expect book.generations.size == 51 and year_of(50) == 2025 and year_at(2) == 1965
  expect not book.ride(none)
}

test "an amendment is in force from the show after the stop at which it's made" {
  book = book_of(classic, [none, :strike(:level_back)])
  sizes = book.generations.map(generation => generation.standard.clauses.size)
  expect sizes == List.filled(11, 3) + List.filled(10, 2)
}

test "an amendment changes what follows, and nothing before" {
  seed = each(1..4)
  kept = book_of(classic, [none, none], seed: u32(seed))
  amended = book_of(classic, [none, :reword(:shorter_nose, :noble_muzzle)], seed: u32(seed))
  expect kept.generations[..11] == amended.generations[..11]
  expect average(amended.at(2), :muzzle) > average(kept.at(2), :muzzle) + 100
}

test "the foundation stock is sound" (seed: u32) {
  expect book_of(classic, [none], seed: seed).at(0).dogs.all(dog => examine(dog.body).is_empty())
}

test "the dogs in the lobby are the ones that the stud book begins with" (seed: u32) {
  expect foundation_stock(seed) == book_of(classic, [none], seed: seed).at(0).dogs
}

test "a century of shorter noses drags the eyes and the skin along" {
  seed = each(1..4)
  last = century_of([:shorter_nose], seed: u32(seed)).at(5)
  expect average(last, :muzzle) < 50
  expect average(last, :eyes) + average(last, :skin) > 400 + 150
  expect last.dogs.all(dog => examine(dog.body).any(trouble => trouble.ailment == :flat_face))
}

test "the vet's clause brings the nose back" {
  seed = each(1..4)
  book = book_of(
    [:shorter_nose],
    [none, none, :reword(:shorter_nose, :easy_breath), none, none],
    seed: u32(seed),
  )
  expect examine(book.at(2).champion().body).any(trouble => trouble.ailment == :flat_face)
  expect not examine(book.at(5).champion().body).any(trouble => trouble.ailment == :flat_face)
}
