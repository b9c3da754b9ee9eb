import test_tabs { css, open_tab, wait }
import ./rules/club { BreedName, Club }
import ./rules/helpers { classic, club_of, forged_clubs, welcomed }
import ./rules/phrases { Phrase }
import ./visits {
  carry, clauses, current_year, open_club, open_record, record_of, ride_to, save_elsewhere,
  start_over,
}

with test_tabs

const example_link =
  "/?breed=eyJicmVlZCI6IlNvZmEgSG91bmQiLCJzZWVkIjoxLCJzdGFuZGFyZCI6eyJjbGF1c2VzIjpbInNob3J0"
    + "ZXJfbm9zZSIsImxldmVsX2JhY2siLCJsZWdzX2luX3Byb3BvcnRpb24iXX0sInJpZGVzIjpbe30se31dfQ"

test "the example in README.md plays as it says" {
  tab = open_tab(example_link)
  expect tab.texts(css("h1, .ring hgroup")) == ["Sofa Hound", "Hazel VII Champion of 1965"]
  expect clauses(tab) == ["a shorter nose", "a level back", "legs in proportion"]
  expect tab.has_text(css(".report"), "Snores while awake")
  expect tab.texts(css(".report .cause"))[1].contains("is 7.4 times the leg")
  tab.set_frame_rate(10)
  tab.click("Try the stairs")
  wait(15s)
  expect tab.has_text(css(".commentary"), "Gives up after 3 of 6 stairs")

  carry(tab, "room to breathe", clause: "Amend a shorter nose")
  ride_to(tab, 1985)
  carry(tab, "a sound way of going", clause: "Amend a level back")
  ride_to(tab, 2005)
  ride_to(tab, 2025)
  tab.click("See how the century turned out")
  expect tab.texts(css(".finale h2")) == ["Back from the brink"]
  expect tab.is_visible("In 2025, the vet passes 24 of the 24 dogs as sound.")
  expect tab.texts(css(".finale figcaption"))[1..] == ["Jasper XVII, 2025", "Agatha XVII, 2025"]
  plaques = tab.texts(css(".finale .plaque"))
  expect plaques[1] == "Breathes and walks freely." and plaques[2].contains("back 17.6 times leg")
}

test "starting over asks first" {
  tab = open_club(club_of(classic, [none]))
  tab.click("New breed")
  tab.click("Cancel")
  expect tab.texts(css("h1")) == ["Test Hound"]
  start_over(tab)
  expect tab.texts(css("h1")) == ["The Breed Standard"]
}

test "starting over in a tab that has been asleep doesn't throw away a breed that it never saw" {
  tab = open_club(club_of(classic, [none]))
  newer = Club { ..club_of([:merry_tail], [none, none], seed: 2), breed: "Sofa Hound" }
  save_elsewhere(tab, record_of(newer), is_heard: false)
  tab.click("New breed")
  expect tab.has_text(
    css("dialog"),
    "The Test Hound's stud book and portraits will be thrown away.",
  )
  tab.click("Start over")
  expect tab.texts(css("h1")) == ["Sofa Hound"]
  expect tab.has_text(
    css(".toasts"),
    "Your breed has changed in another tab, so nothing was thrown away.",
  )
}

test "a saved record that no player could have made opens the lobby" {
  tab = open_club(each(forged_clubs()))
  expect tab.texts(css("h1")) == ["The Breed Standard"]
}

test "a breed that was saved long ago comes back, with its proposal" {
  tab = open_record("""
    \{"club": \{"breed": "Sofa Hound", "seed": 1, "standard": \{"clauses": ["level_back"]},
    "rides": [\{}, \{"amendment": \{"add": "merry_tail"}}]}, "proposal": \{"strike": "level_back"}}
    """)
  expect tab.texts(css("h1, .scorecard .words, .rider .wording"))
    == ["Sofa Hound", "a level back", "a merry tail", "Strike out “a level back”."]

  tab.click("Outcross")
  tab.click("Choose Shep VII")
  ride_to(tab, 1985)
  expect clauses(tab) == ["a merry tail"]
  expect tab.is_visible("The club's one outcross was used in 1965.")
}

test "a saved breed comes back with the farm dog who was chosen for it" {
  tab = open_record(record_of(club_of(classic, [none]), outcross: 6))
  expect tab.texts(css(".rider .wording")) == ["Outcross to Shep IV, a farm dog."]
}

test "a saved proposal that doesn't fit the standard is ignored" {
  tab = open_tab("/")
  save_elsewhere(tab, record_of(club_of(classic, [none]), proposal: :strike(:merry_tail)))
  expect current_year(tab) == "1945" and tab.count(css(".rider")) == 0
  ride_to(tab, 1965)
  expect current_year(tab) == "1965"
}

test "a club can be founded in place of a record that no player could have made" {
  tab = open_club(club_of(classic, [:add(:merry_tail)]))
  tab.click("a rich color")
  tab.click("Sign it, and step into the elevator")
  wait(5s)
  expect current_year(tab) == "1945" and clauses(tab) == ["a rich color"]
}

test "every room fits a phone, even with the longest name" {
  club = club_of(Phrase.all[..5], [none, none, :strike(:shorter_nose), none, none])
  tab = open_club(Club { ..club, breed: BreedName.of("W".repeat(30)) else panic("too long") })
  tab.resize(360, 740)
  for room in ["Show ring", "Stud book", "Portrait gallery"] {
    tab.click(room)
    expect not tab.overflows_horizontally(css("html"))
  }

  start_over(tab)
  expect not tab.overflows_horizontally(css("html"))
}

test "clicking at random never breaks the page" {
  set_time_limit(120s)
  rides = each(1, 4)
  tab = open_club(club_of(classic, List.filled(rides, none)))
  tab.set_frame_rate(4)
  tab.run_random_steps(60)
}

test "clicking at random never breaks a breed that has outcrossed" {
  set_time_limit(120s)
  tab = open_club(welcomed())
  tab.set_frame_rate(4)
  tab.run_random_steps(60)
}
