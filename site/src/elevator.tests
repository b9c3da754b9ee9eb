import test_tabs { BrowserTab, css, open_tab, wait }
import ./rules/helpers { book_of, classic, club_of }
import ./rules/names { name_of }
import ./visits {
  carry, clauses, current_year, open_club, record_of, ride_to, save_elsewhere, start_over,
}

with test_tabs

fn lineup(tab: BrowserTab) -> List<Text> { tab.texts(css(".lineup .name")) }

test "signing the standard starts a ride past each champion, to 1945" {
  tab = open_tab("/")
  tab.click("a shorter nose")
  tab.click("Sign it, and step into the elevator")
  expect tab.texts(css(".passing")) == ["Champion of 1925"]
  wait(700ms + 5 * 300ms + 100ms)
  expect tab.texts(css(".passing")) == ["Champion of 1935"]
  wait(3s)
  expect tab.count(css(".elevator")) == 0 and current_year(tab) == "1945"
  expect tab.is_focused(css(".ring h2"))
}

test "the century ends at 2025" {
  tab = open_club(club_of(classic, [none]))
  for year in [1965, 1985, 2005, 2025] {
    expect tab.is_disabled("{year}")
    ride_to(tab, year)
    expect current_year(tab) == "{year}"
  }

  expect not tab.has_text(css("main"), "Ride up")
}

test "a ride can be cut short, by the button or by Escape, and still goes one floor" {
  tab = open_club(club_of(classic, [none]))
  tab.click("Ride up to 1965")
  tab.click("Skip ahead")
  wait(1500ms)
  expect tab.count(css(".elevator")) == 0 and current_year(tab) == "1965"
  tab.click("Ride up to 1985")
  tab.press("escape")
  wait(1500ms)
  expect tab.count(css(".elevator")) == 0 and current_year(tab) == "1985"
}

test "a reload in the middle of a ride comes out at the next floor" {
  tab = open_club(club_of(classic, [none]))
  tab.click("Ride up to 1965")
  wait(2s)
  tab.reload()
  expect current_year(tab) == "1965"
}

test "two tabs that set off together go up one floor between them" {
  first = open_club(club_of(classic, [none]))
  second = open_tab("/")
  first.click("Ride up to 1965")
  wait(200ms)
  second.click("Ride up to 1965")
  wait(5s)
  expect current_year(first) == "1965" and current_year(second) == "1965"
}

test "the elevator still goes up when nothing can be saved" {
  tab = open_club(club_of(classic, [none]))
  tab.set_storage_full(true)
  for year in [1965, 1985] {
    ride_to(tab, year)
    expect current_year(tab) == "{year}"
  }
}

// A ride is saved 700 ms after it's asked for, which leaves time for another tab to get in first.
test "a ride can't overwrite the generations that another tab has just recorded" {
  tabs = [open_club(club_of(classic, [none])), open_tab("/"), open_tab("/")]
  for i, words in ["a merry tail", "a rich color", "room to breathe"] {
    carry(tabs[i], words)
    tabs[i].click("Ride up to 1965")
    wait(200ms)
  }

  wait(5s)
  show = book_of(classic, [none, :reword(:shorter_nose, :merry_tail)]).at(2)
  for tab in tabs.list() + [open_tab("/")] {
    expect current_year(tab) == "1965" and tab.count(css(".elevator")) == 0
    expect clauses(tab) == ["a merry tail", "a level back", "legs in proportion"]
    expect lineup(tab) == show.ranking().map(dog => name_of(dog.id))
  }
}

test "of two clubs that are signed at once, the first stands" {
  tabs = [open_tab("/"), open_tab("/")]
  for i, words in ["a merry tail", "a rich color"] {
    tabs[i].click(words)
    tabs[i].click("Sign it, and step into the elevator")
    wait(200ms)
  }

  wait(5s)
  for tab in tabs { expect clauses(tab) == ["a merry tail"] }
}

test "a ride doesn't bring back a breed that another tab has just thrown away" {
  (riding, other) = (open_club(club_of(classic, [none])), open_tab("/"))
  riding.click("Ride up to 1965")
  start_over(other)
  wait(5s)
  for tab in [riding, other] { expect tab.texts(css("h1")) == ["The Breed Standard"] }
}

test "a ride doesn't overwrite another breed that has come as far" {
  tab = open_club(club_of(classic, [none]))
  tab.click("Ride up to 1965")
  other = club_of([:merry_tail], [none], seed: 2)
  save_elsewhere(tab, record_of(other))
  wait(5s)
  expect current_year(tab) == "1945" and clauses(tab) == ["a merry tail"]
}

test "a ride that another tab has overtaken says so, and one that's recorded doesn't" {
  tabs = [open_club(club_of(classic, [none])), open_tab("/")]
  for i, words in ["a merry tail", "a rich color"] {
    carry(tabs[i], words)
    tabs[i].click("Ride up to 1965")
    wait(200ms)
  }

  wait(1s)
  expect tabs[0].count(css(".toast")) == 0
  expect tabs[1].has_text(
    css(".toast"),
    "Your breed has changed in another tab, so this ride was called off.",
  )
}
