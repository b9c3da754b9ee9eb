import ./helpers { classic, club_of, forged_clubs }

test "a ride is recorded from the floor that the record is on, and uses up the proposal" {
  var saved = Saved(club_of(classic, [none]))
  expect saved.propose(club_of(classic, [none]), :add(:merry_tail))
  arriving = club_of(classic, [none, :add(:merry_tail)])
  expect saved.record_ride(arriving) and saved == Saved(arriving)
}

test "a tab that hasn't heard of the latest rides can't record its own" {
  recorded = club_of(classic, [none, :add(:merry_tail)])
  arriving = each(
    club_of(classic, [none]),
    club_of(classic, [none, none]),
    club_of(classic, [none, none, none]),
    club_of(classic, [none, :add(:merry_tail), none], seed: 2),
  )
  var saved = Saved(recorded)
  expect not saved.record_ride(arriving) and not saved.adopt(arriving)
  expect saved == Saved(recorded)
}

test "a record that no player could have made gives way to a new club, or to a friend's" {
  (forged, club) = (each(forged_clubs()), club_of(classic, [none]))
  var founding = Saved(forged), adopting = Saved(forged)
  expect founding.record_ride(club) and founding.club == club
  expect adopting.adopt(club) and adopting.club == club
}
