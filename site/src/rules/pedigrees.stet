// Who descends from whom.
import ./dogs { DogId }
import ./studbook { Studbook }

// The parents of all these dogs, each sire before his dam. The foundation stock has none.
pub fn parents_of(book: Studbook, ids: [DogId]) -> List<DogId> {
  ids.flat_map(id => {
    parents = book.dog(id).parents else return []
    [parents.sire, parents.dam]
  })
}

// A dog, then its parents, then theirs, for as many rows as are asked for and are on record.
pub fn pedigree(book: Studbook, id: DogId, depth: Int) -> List<List<DogId>> {
  var rows: List<List<DogId>> = [[id]]
  for row in 0..min(depth, id.generation) { rows.push(parents_of(book, rows[row])) }
  rows
}

// How many of the foundation stock a dog descends from, through the club or the farm.
pub fn founders_behind(book: Studbook, id: DogId) -> Int {
  var ancestors: List<DogId> = [id]
  for _ in 0..id.generation {
    ancestors = parents_of(book, ancestors).sorted_by(it => (it.is_farm_dog(), it.entry))
    ancestors.dedup()
  }

  ancestors.size
}

// This counts only the club's puppies, and is none until the next generation has been born.
pub fn puppy_count(book: Studbook, id: DogId) -> Int? {
  next = try book.generations.get(id.generation + 1)
  next.dogs.count(dog => dog.parents?.sire == id or dog.parents?.dam == id)
}
