import ./helpers { book_of, classic }

test "a pedigree doubles at each row, and stops at the foundation stock" {
  book = book_of(classic, [none])
  sizes = [0, 2, 10].map(generation => {
    pedigree(book, DogId { generation, entry: 5 }, 3).map(row => row.size)
  })

  expect sizes == [[1], [1, 2, 4], [1, 2, 4, 8]]
}

test "a pedigree has the dam's sire in the third place of its third row" {
  book = book_of(classic, [none])
  id = DogId { generation: 10, entry: 5 }
  dam = book.dog(id).parents?.dam else panic("no dam")
  expect pedigree(book, id, 3)[2][2] == book.dog(dam).parents?.sire
}

test "the founders behind a dog are those at the end of its whole pedigree" {
  book = book_of(classic, [none])
  id = DogId { generation: each(1..=10), entry: 3 }
  expect founders_behind(book, id) == Set.of(pedigree(book, id, 10)[id.generation]).size
}

test "each puppy counts once for its sire and once for its dam" {
  book = book_of(classic, [none])
  expect book.at(0).dogs.sum(dog => puppy_count(book, dog.id) else 0) == 48
  expect puppy_count(book, book.at(1).champion().id) is none
}
