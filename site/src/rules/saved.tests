import ./helpers { classic, club_of, forged_clubs, outcrossed }

test "a ride is recorded from the floor that the record is on, and uses up the proposal" {
  var saved = Saved(club_of(classic, [none]))
  expect saved.propose(club_of(classic, [none]), :add(:merry_tail))
  arriving = club_of(classic, [none, :add(:merry_tail)])
  expect saved.record_ride(arriving) and saved == Saved(arriving)
}

test "a tab that hasn't heard of the latest rides can't record its own" {
  recorded = club_of(classic, [none, :add(:merry_tail)])
  arriving = each(
    club_of(classic, [none]),
    club_of(classic, [none, none]),
    club_of(classic, [none, none, none]),
    club_of(classic, [none, :add(:merry_tail), none], seed: 2),
  )
  var saved = Saved(recorded)
  expect not saved.record_ride(arriving) and not saved.adopt(arriving)
  expect saved == Saved(recorded)
}

test "a record that no player could have made gives way to a new club, or to a friend's" {
  (forged, club) = (each(forged_clubs()), club_of(classic, [none]))
  var founding = Saved(forged), adopting = Saved(forged)
  expect founding.record_ride(club) and founding.club == club
  expect adopting.adopt(club) and adopting.club == club
}

test "a farm dog and an amendment are chosen and withdrawn apart, and a ride uses up both" {
  club = club_of(classic, [none])
  var saved = Saved(club)
  expect saved.choose_farm_sire(club, 2)
    and saved.propose(club, :add(:merry_tail))
    and saved.farm_sire_entry == 2
  expect saved.choose_farm_sire(club, none)
    and saved.farm_sire_entry is none
    and saved.amendment == :add(:merry_tail)
  expect saved.choose_farm_sire(club, 4)
  arriving = outcrossed(club_of(classic, [none, :add(:merry_tail)]), 1945, sire: 4)
  expect saved.record_ride(arriving) and saved == Saved(arriving)
}

test "a farm dog who isn't on offer can't be chosen" {
  (club, sire) = each(
    (club_of(classic, [none]), Entry(1)),
    (club_of(classic, [none]), Entry(8)),
    (club_of(classic, [none, none, none, none, none]), Entry(0)),
    (outcrossed(club_of(classic, [none, none]), 1945), Entry(0)),
  )
  var saved = Saved(club)
  expect not saved.choose_farm_sire(club, sire) and saved == Saved(club)
}

test "a chosen farm dog doesn't pass to the club that takes this one's place" {
  (own, other) = (club_of(classic, [none]), club_of(classic, [none], seed: 2))
  var saved = Saved(own)
  expect saved.choose_farm_sire(own, 0) and saved.discard(own, other) and saved == Saved(other)
}

test "a record is written with the names that it has always had" {
  club = outcrossed(club_of([:level_back], [none, :add(:merry_tail)]), 1945, sire: 2)
  expect json.encode(Saved { club, amendment: :strike(:level_back), farm_sire_entry: 4 })
    == `{"club":{"breed":"Test Hound","seed":1,"standard":{"clauses":["level_back"]},"rides":[{},`
      + `{"amendment":{"add":"merry_tail"},"outcross":2}]},"proposal":{"strike":"level_back"},`
      + `"outcross":4}`
}
