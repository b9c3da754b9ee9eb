import ./helpers { classic, club_of, forged_clubs, outcrossed, rescued }
import ./names { name_of }
import ./phrases { Phrase }

test "a club reads back from its saved form, with the same dogs" {
  amended = club_of(classic, [none, :reword(:shorter_nose, :easy_breath)])
  club = each(amended, outcrossed(amended, 1945, sire: 4))
  again = json.decode<Club>(json.encode(club))
  expect again == club and again.studbook()?.generations == club.studbook()?.generations
}

test "a record that no player could have made has no stud book" {
  expect each(forged_clubs()).studbook() is none
}

test "any phrase but the vet's three can found a club" {
  expect Phrase.all.filter(phrase => club_of([phrase], [none]).studbook() is none)
    == [:easy_breath, :sound_gait, :no_excess]
}

test "a saved standard that breaks the rules isn't read" {
  saved = json.encode(club_of([:level_back], []))
  expect json.try_decode<Club>(saved) is not none
  expect json.try_decode<Club>(saved.replace(`"level_back"`, "")) is none
  expect json.try_decode<Club>(saved.replace(`"level_back"`, `"level_back","level_back"`)) is none
}

test "a damaged record is refused, or is a club that reads back" (damage: List<(u8, u8)>) {
  var bytes =
    json.encode(club_of(classic, [none, :add(:merry_tail), :strike(:level_back)])).into_bytes()
  for (at, byte) in damage { bytes[Int(at) % bytes.size] = byte }
  if json.try_decode<Club>(bytes.utf8_lossy()) is some(club) and club.studbook() is some(book) {
    expect book.floor == club.rides.size and json.try_decode<Club>(json.encode(club)) == club
  }
}

test "a club says what was decided at each stop, and which stops below a floor to mark" {
  club = rescued()
  expect club.decided_at(3).amendment == :reword(:shorter_nose, :easy_breath)
  expect club.decided_at(3).farm_sire(3).map(name_of) == "Shep X"
  expect club.decided_at(2) == Decisions {} and club.decided_at(5) == Decisions {}

  floors: List<Floor> = [0, 3, 4, 5]
  expect floors.map(floor => club.amendments_before(floor)) == [[], [], [3], [3, 4]]
  expect floors.map(floor => club.outcross_before(floor)) == [none, none, some(3), some(3)]
}

test "a club without its amendments has come just as far" {
  amended = club_of(classic, [none, :add(:merry_tail)])
  expect amended.unamended() == club_of(classic, [none, none])
  expect outcrossed(amended, 1945).unamended() == outcrossed(club_of(classic, [none, none]), 1945)
}

expect BreedName.of("é".repeat(30)) is not none and BreedName.of("é".repeat(31)) is none
