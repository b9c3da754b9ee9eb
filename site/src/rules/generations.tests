import random
import ./helpers { book_for, club_of, outcrossed, standard_of }
import ./phrases { Phrase }

fn founded(clauses: [Phrase], seed: Int) -> Generation {
  var rng = random.new(seed)
  Generation.founders(standard_of(clauses), edit rng)
}

test "under one clause, the dogs line up by that trait" (seed: u32) {
  noses = founded([:shorter_nose], seed).ranking().map(dog => dog.body.level(:muzzle))
  expect noses.size == 24 and noses.is_sorted()
}

test "the same dogs line up the other way under the opposite clause" (seed: u32) {
  noses = founded([:noble_muzzle], seed).ranking().map(dog => dog.body.level(:muzzle))
  expect noses.reversed().is_sorted()
}

test "clauses that cancel out leave every dog in first place, in order of birth" (seed: u32) {
  show = founded([:shorter_nose, :noble_muzzle], seed)
  expect show.dogs.all(dog => show.place(dog) == 1)
  expect show.ranking() == show.dogs
}

test "only the best four of each sex become parents" (seed: u32) {
  show = founded([:shorter_nose, :level_back], seed)
  var rng = random.new(seed)
  for dog in show.bred(show.standard, edit rng).dogs {
    parents = dog.parents else panic("a puppy has no parents")
    for id in [parents.sire, parents.dam] {
      points = show.points(show.dogs[id.entry])
      rivals = show.dogs.filter(other => other.id.is_male() == id.is_male())
      expect rivals.count(rival => show.points(rival) > points) < 4
    }
  }
}

test "the best male sires the most puppies, over many litters" {
  show = founded([:shorter_nose], 7)
  var rng = random.new(7)
  puppies = List.filled_by(50, _ => show.bred(show.standard, edit rng).dogs).flatten()
  males = show.ranking().filter(dog => dog.id.is_male())
  counts = males[..4].map(male => puppies.count(dog => dog.parents?.sire == male.id))
  expect counts.sum() == 1200 and counts.reversed().is_sorted()
}

// Where each puppy's sire and dam stood among their own sex.
fn parents_ranks(show: Generation, seed: u32) -> List<Int?> {
  var rng = random.new(seed)
  show.bred(show.standard, edit rng).dogs.flat_map(dog => {
    parents = dog.parents else panic("a puppy has no parents")
    [parents.sire, parents.dam].map(id => {
      show.ranking().filter(it => it.id.is_male() == id.is_male()).find_where(it => it.id == id)
    })
  })
}

test "the same draws pick the same places, whichever dogs have farm blood" (seed: u32) {
  club = club_of([:merry_tail], [none, :reword(:merry_tail, :rich_color)], seed: 3)
  mixed = book_for(outcrossed(club, 1945)).generations[11]
  expect Set.of(mixed.ranking()[..8].map(dog => dog.farm_lines)).size == 2
  expect parents_ranks(mixed, seed) == parents_ranks(founded([:shorter_nose], 1), seed)
}
