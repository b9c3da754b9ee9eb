import ./helpers { classic, club_of }

test "a club reads back from its saved form, with the same dogs" {
  club = club_of(classic, [none, :reword(:shorter_nose, :easy_breath)])
  again = json.decode<Club>(json.encode(club))
  expect again == club and again.studbook()?.generations == club.studbook()?.generations
}

test "a record that no player could have made has no stud book" {
  expect club_of(classic, [none, :strike(:merry_tail), none]).studbook() is none
  expect club_of(classic, [none, none, none, none, none, none]).studbook() is none
}

test "a saved standard that breaks the rules isn't read" {
  saved = json.encode(club_of([:level_back], []))
  expect json.try_decode<Club>(saved) is not none
  expect json.try_decode<Club>(saved.replace(`"level_back"`, "")) is none
  expect json.try_decode<Club>(saved.replace(`"level_back"`, `"level_back","level_back"`)) is none
}

test "a club without its amendments has come just as far" {
  amended = club_of(classic, [none, :add(:merry_tail)])
  expect amended.unamended() == club_of(classic, [none, none])
}
