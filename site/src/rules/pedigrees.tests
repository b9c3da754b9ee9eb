import ./helpers {
  book_for, book_of, century_of, classic, club_of, farm_males, outcrossed, shunned,
}
import ./names { name_of }

test "a pedigree doubles at each row, and stops at the foundation stock" {
  book = book_of(classic, [none])
  sizes = [0, 2, 10].map(generation => {
    pedigree(book, DogId { generation, entry: 5 }, 3).map(row => row.size)
  })

  expect sizes == [[1], [1, 2, 4], [1, 2, 4, 8]]
}

test "a pedigree has the dam's sire in the third place of its third row" {
  book = book_of(classic, [none])
  id = DogId { generation: 10, entry: 5 }
  dam = book.dog(id).parents?.dam else panic("no dam")
  expect pedigree(book, id, 3)[2][2] == book.dog(dam).parents?.sire
}

test "the founders behind a dog are those at the end of its whole pedigree" {
  book = book_of(classic, [none])
  id = DogId { generation: each(1..=10), entry: 3 }
  expect founders_behind(book, id) == Set.of(pedigree(book, id, 10)[id.generation]).size
}

test "each puppy counts once for its sire and once for its dam" {
  book = book_of(classic, [none])
  expect book.at(0).dogs.sum(dog => puppy_count(book, dog.id) else 0) == 48
  expect puppy_count(book, book.at(1).champion().id) is none
}

test "the founders behind a crossbred dog include those behind its farm sire" {
  book = book_for(outcrossed(club_of(classic, [none, none], seed: u32(each(1..=4))), 1945))
  for entry in [0, 11, 12] {
    id = DogId { generation: 11, entry }
    founders = Set.of(pedigree(book, id, 11)[11])
    expect founders_behind(book, id) == founders.size
    expect founders.keys().all(founder => founder.generation == 0 and not founder.is_farm_dog())
  }
}

test "every line behind the farm sire reaches a farm dog of 1927, and then four of the founders" {
  book = book_for(shunned(sire: each(farm_males)))
  var ancestors: List<DogId> = [book.outcross?.farm_sire.id else panic("no outcross")]
  for generation in reverse 1..30 {
    ancestors = Set.of(parents_of(book, ancestors)).keys()
    expect ancestors.all(id => id.is_farm_dog() and id.generation == generation)
  }

  for i, id in parents_of(book, ancestors) {
    expect if i % 2 == 0 {
      name_of(id) is "Monty" | "Otto"
    } else {
      name_of(id) is "Beatrix" | "Clover"
    }
  }
}

test "a dog isn't credited with puppies that were born on the farm, or sired by a farm dog" {
  (book, pure) = (book_for(shunned(sire: each(farm_males))), century_of(classic))
  expect book.at(0).dogs.all(dog => puppy_count(book, dog.id) == puppy_count(pure, dog.id))
  expect book.at(3).dogs.sum(dog => puppy_count(book, dog.id) else 0) == 48 - 12
}
