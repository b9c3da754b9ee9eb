import ./calendar { year_at, year_of }
import ./dogs { foundation_stock }
import ./health { examine }
import ./helpers {
  book_for, book_of, century_of, classic, club_of, farm_males, outcrossed, shunned, standard_of,
  welcomed,
}
import ./names { name_of }
import ./traits { Trait }

fn average(generation: Generation, trait: Trait) -> Int {
  generation.dogs.sum(dog => dog.body.level(trait)) / 24
}

test "five rides make a century, and there's no sixth" {
  var book = century_of(classic)
  expect book.generations.size == 51 and year_of(50) == 2025 and year_at(2) == 1965
  expect not book.ride(Decisions {})
}

test "an amendment is in force from the show after the stop at which it's made" {
  book = book_of(classic, [none, :strike(:level_back)])
  sizes = book.generations.map(generation => generation.standard.clauses.size)
  expect sizes == List.filled(11, 3) + List.filled(10, 2)
}

test "an amendment changes what follows, and nothing before" {
  seed = each(1..4)
  kept = book_of(classic, [none, none], seed: u32(seed))
  amended = book_of(classic, [none, :reword(:shorter_nose, :noble_muzzle)], seed: u32(seed))
  expect kept.generations[..11] == amended.generations[..11]
  expect average(amended.at(2), :muzzle) > average(kept.at(2), :muzzle) + 100
}

test "the foundation stock is sound" (seed: u32) {
  expect book_of(classic, [none], seed: seed).at(0).dogs.all(dog => examine(dog.body).is_empty())
}

test "the dogs in the lobby are the ones that the stud book begins with" (seed: u32) {
  expect foundation_stock(seed) == book_of(classic, [none], seed: seed).at(0).dogs
}

test "a century of shorter noses drags the eyes and the skin along" {
  seed = each(1..4)
  last = century_of([:shorter_nose], seed: u32(seed)).at(5)
  expect average(last, :muzzle) < 50
  expect average(last, :eyes) + average(last, :skin) > 400 + 150
  expect last.dogs.all(dog => examine(dog.body).any(trouble => trouble.ailment == :flat_face))
}

test "the vet's clause brings the nose back" {
  seed = each(1..4)
  book = book_of(
    [:shorter_nose],
    [none, none, :reword(:shorter_nose, :easy_breath), none, none],
    seed: u32(seed),
  )
  expect examine(book.at(2).champion().body).any(trouble => trouble.ailment == :flat_face)
  expect not examine(book.at(5).champion().body).any(trouble => trouble.ailment == :flat_face)
}

test "the farm dog sires the twelve earliest born, and changes nothing else about that litter" {
  (floor, entry) = (each(1..=4), each(farm_males))
  club = club_of(classic, List.filled(floor + 1, none))
  (pure, crossed) = (book_for(club), book_for(outcrossed(club, year_at(floor), sire: entry)))
  next = 10 * floor + 1
  expect crossed.generations[..next] == pure.generations[..next]
  expect crossed.generations[next].dogs[12..] == pure.generations[next].dogs[12..]

  sire = DogId { generation: next - 1, entry, home: :farm }
  expect crossed.dog(sire) == Farm(1).generations[next - 1][entry]
  for i, dog in crossed.generations[next].dogs[..12] {
    expect dog.parents?.sire == sire
      and dog.parents?.dam == pure.generations[next].dogs[i].parents?.dam
  }

  puppies = crossed.generations.flat_map(show => show.dogs)
  expect puppies.count(dog => dog.parents?.sire.is_farm_dog() == true) == 12
}

test "the classic standard's judges put the crossbred twelve last" {
  book = book_for(shunned(sire: each(farm_males)))
  expect name_of(book.at(3).champion().id) == "Dudley X"
    and book.at(3).points(book.at(3).champion()) == 2871
  show = book.generations[31]
  crossbred = show.dogs[..12]
  expect name_of(crossbred[0].id) == "Rufus XI" and name_of(crossbred[11].id) == "Olive XI"
  for dog in crossbred {
    dam = dog.parents?.dam else panic("no dam")
    expect ["Bunty X", "Prudence X", "Muffin X", "Violet X"].has(name_of(dam))
    expect 2 * dog.farm_lines == 1 << 31 and show.place(dog) > 12
  }
}

test "judges who ask for room to breathe put them first, and every later dog is half farm dog" {
  book = book_for(welcomed(sire: each(farm_males)))
  expect book.generations[31].ranking()[..12].all(dog => dog.id.entry < 12)
  for show in book.generations[32..] {
    expect show.dogs.all(dog => 2 * dog.farm_lines == 1 << show.number)
  }
}

test "there's one outcross on offer, from 1945 to 2005, and only to the farm's males" {
  var book = Studbook(1, standard_of(classic))
  var offers = List<List<Int>>()
  for _ in 0..=5 {
    offers.push(List.filled_by(24, i => i).filter(i => book.offers(Entry(i))))
    _ = book.ride(Decisions {})
  }

  expect offers == [[], [0, 2, 4, 6], [0, 2, 4, 6], [0, 2, 4, 6], [0, 2, 4, 6], []]
  var used = book_for(outcrossed(club_of(classic, [none, none]), 1945))
  expect not used.may_outcross()
    and not used.ride(Decisions { farm_sire_entry: 2 })
    and used.floor == 2
}
