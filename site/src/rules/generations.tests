import random
import ./phrases { Phrase }

fn founded(clauses: [Phrase], seed: Int) -> Generation {
  var rng = random.new(seed)
  Generation.founders(Standard.of(clauses) else panic("not a standard"), edit rng)
}

test "under one clause, the dogs line up by that trait" (seed: u32) {
  noses = founded([:shorter_nose], seed).ranking().map(dog => dog.body.level(:muzzle))
  expect noses.size == 24 and noses.is_sorted()
}

test "the same dogs line up the other way under the opposite clause" (seed: u32) {
  noses = founded([:noble_muzzle], seed).ranking().map(dog => dog.body.level(:muzzle))
  expect noses.reversed().is_sorted()
}

test "clauses that cancel out leave every dog in first place, in order of birth" (seed: u32) {
  show = founded([:shorter_nose, :noble_muzzle], seed)
  expect show.dogs.all(dog => show.place(dog) == 1)
  expect show.ranking() == show.dogs
}

test "only the best four of each sex become parents" (seed: u32) {
  show = founded([:shorter_nose, :level_back], seed)
  var rng = random.new(seed)
  for dog in show.bred(show.standard, edit rng).dogs {
    parents = dog.parents else panic("a puppy has no parents")
    for id in [parents.sire, parents.dam] {
      points = show.points(show.dogs[id.entry])
      rivals = show.dogs.filter(other => other.id.is_male() == id.is_male())
      expect rivals.count(rival => show.points(rival) > points) < 4
    }
  }
}

test "the best male sires the most puppies, over many litters" {
  show = founded([:shorter_nose], 7)
  var rng = random.new(7)
  puppies = List.filled_by(50, _ => show.bred(show.standard, edit rng).dogs).flatten()
  males = show.ranking().filter(dog => dog.id.is_male())
  counts = males[..4].map(male => puppies.count(dog => dog.parents?.sire == male.id))
  expect counts.sum() == 1200 and counts.reversed().is_sorted()
}
