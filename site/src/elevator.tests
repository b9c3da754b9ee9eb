// A ride is saved 700 ms after it's asked for, which leaves time for another tab to get in first.
import test_tabs { BrowserTab, css, open_tab, wait }
import ./rules/helpers { book_of, classic, club_of }
import ./rules/names { name_of }
import ./visits { carry, clauses, current_year, open_club, record_of, save_elsewhere, start_over }

with test_tabs

fn lineup(tab: BrowserTab) -> List<Text> { tab.texts(css(".lineup .name")) }

test "a ride can't overwrite the generations that another tab has just recorded" {
  tabs = [open_club(club_of(classic, [none])), open_tab("/"), open_tab("/")]
  for i, words in ["a merry tail", "a rich color", "room to breathe"] {
    carry(tabs[i], words)
    tabs[i].click("Ride up to 1965")
    wait(200ms)
  }

  wait(5s)
  show = book_of(classic, [none, :reword(:shorter_nose, :merry_tail)]).at(2)
  for tab in tabs.list() + [open_tab("/")] {
    expect current_year(tab) == "1965" and tab.count(css(".elevator")) == 0
    expect clauses(tab) == ["a merry tail", "a level back", "legs in proportion"]
    expect lineup(tab) == show.ranking().map(dog => name_of(dog.id))
  }
}

test "of two clubs that are signed at once, the first stands" {
  tabs = [open_tab("/"), open_tab("/")]
  for i, words in ["a merry tail", "a rich color"] {
    tabs[i].click(words)
    tabs[i].click("Sign it, and step into the elevator")
    wait(200ms)
  }

  wait(5s)
  for tab in tabs { expect clauses(tab) == ["a merry tail"] }
}

test "a ride doesn't bring back a breed that another tab has just thrown away" {
  (riding, other) = (open_club(club_of(classic, [none])), open_tab("/"))
  riding.click("Ride up to 1965")
  start_over(other)
  wait(5s)
  for tab in [riding, other] { expect tab.texts(css("h1")) == ["The Breed Standard"] }
}

test "a ride doesn't overwrite another breed that has come as far" {
  tab = open_club(club_of(classic, [none]))
  tab.click("Ride up to 1965")
  other = club_of([:merry_tail], [none], seed: 2)
  save_elsewhere(tab, record_of(other))
  wait(5s)
  expect current_year(tab) == "1945" and clauses(tab) == ["a merry tail"]
}

test "a ride that another tab has overtaken says so, and one that's recorded doesn't" {
  tabs = [open_club(club_of(classic, [none])), open_tab("/")]
  for i, words in ["a merry tail", "a rich color"] {
    carry(tabs[i], words)
    tabs[i].click("Ride up to 1965")
    wait(200ms)
  }

  wait(1s)
  expect tabs[0].count(css(".toast")) == 0
  expect tabs[1].has_text(
    css(".toast"),
    "Your breed has changed in another tab, so this ride was called off.",
  )
}
