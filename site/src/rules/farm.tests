import ./names { name_of }

fn parents(dogs: [Dog]) -> List<DogId> {
  dogs.flat_map(dog => {
    both = dog.parents else panic("a farm dog has no parents")
    [both.sire, both.dam]
  })
}

fn excess_of(dog: Dog) -> Int {
  Trait.all.sum(trait => (dog.body.level(trait) - trait.ordinary).abs())
}

// How many of a dog's own sex are nearer an ordinary dog, or as near and born before it.
fn plainer_count(dog: Dog, generation: [Dog]) -> Int {
  generation.count(other => {
    other.id.is_male() == dog.id.is_male()
      and (excess_of(other), other.id.entry) < (excess_of(dog), dog.id.entry)
  })
}

test "four males and four females are born every two years, to the plainest two of each sex" (
  seed: u32,
) {
  farm = Farm(seed)
  expect farm.generations.size == 51 and farm.generations[0] == foundation_stock(seed)
  for number in 1..=50 {
    (dogs, earlier) = (farm.generations[number], farm.generations[number - 1])
    expect dogs.size == 8 and farm.males(number).map(dog => dog.id.entry) == [0, 2, 4, 6]
    for i, id in parents(dogs) {
      expect earlier[id.entry].id == id and id.is_male() == (i % 2 == 0)
      expect plainer_count(earlier[id.entry], earlier) < 2
    }
  }
}

test "of two dogs that are as plain as each other, the earlier born is kept" {
  var ties = 0
  for seed in 1..=5 {
    for dogs in Farm(u32(seed)).generations {
      ranked = plainest_first(dogs.reversed())
      for i in 1..ranked.size {
        if excess_of(ranked[i - 1]) != excess_of(ranked[i]) { continue }
        expect ranked[i - 1].id.entry < ranked[i].id.entry
        ties += 1
      }
    }
  }

  expect ties > 0
}

test "each puppy's sire and dam are drawn evenly, and apart" {
  earlier = foundation_stock(1)
  var rng = random.new(1)
  var litters = Map<List<DogId>, Int>()
  for _ in 0..250 {
    for dog in bred(earlier, 1, edit rng) { litters.get_or_insert(parents([dog]), 0) += 1 }
  }

  expect litters.size == 4 and litters.all((_, count) => 440 < count < 560)
}

test "the farm of seed 1 descends from Monty, Otto, Beatrix and Clover" {
  names = Set.of(parents(Farm(1).generations[1]).map(name_of))
  expect names.size == 4 and ["Monty", "Otto", "Beatrix", "Clover"].all(name => names.has(name))
}
