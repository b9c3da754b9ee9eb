import ./calendar { year_at }
import ./dogs { DogId }
import ./helpers { book_for, club_of, outcrossed }
import ./phrases { Phrase }
import ./standard { Amendment }

test "farm blood is shown to the nearest percent, with halves up, and never as 0%" {
  shares = [
    (1, 1),
    (1, 2),
    (1, 8),
    (3, 8),
    (1, 16),
    (1, 32),
    (1, 128),
    (1, 200),
    (1, 201),
    (1, 1 << 50),
  ]
  expect shares.map(((farm_lines, lines)) => Blood { farm_lines, lines }.text())
    == ["100%", "50%", "13%", "38%", "6%", "3%", "1%", "1%", "under 1%", "under 1%"]
}

test "a share that's the least bit short of a half percent goes down, even in 2025" {
  eighth = most_lines / 8
  expect Blood { farm_lines: eighth, lines: most_lines }.text() == "13%"
  expect Blood { farm_lines: eighth - 1, lines: most_lines }.text() == "12%"
  expect Blood { farm_lines: most_lines, lines: most_lines }.text() == "100%"
}

type Stop = Int where 1 <= it <= 4
type Male = Int where 0 <= it <= 3

// A float holds these shares exactly, since none is halved more than forty times.
test "every club puppy has the average of its parents' farm blood" (
  seed: u32,
  phrase: Phrase,
  stop: Stop,
  male: Male,
) {
  // Under the standard that made the breed, the blood would be gone at once.
  var amendments = List<Amendment?>.filled(5, none)
  if phrase != :merry_tail { amendments[stop] = :reword(:merry_tail, phrase) }
  club = club_of([:merry_tail], amendments, seed: seed)
  book = book_for(outcrossed(club, year_at(stop), sire: 2 * male))
  var shares = Map<DogId, F64>()
  shares[DogId { generation: 10 * stop, entry: 2 * male, home: :farm }] = 1.0
  for dog in book.generations.flat_map(show => show.dogs) {
    share = dog.parents.map(it => (shares[it.sire] + shares[it.dam]) / 2.0) else 0.0
    shares[dog.id] = share
    expect (blood_of(dog).map(it => F64(it.farm_lines) / F64(it.lines)) else 0.0) == share
  }
}
