import test_tabs { BrowserTab, css, open_tab }
import ../rules/helpers { classic, club_of }
import ../visits { carry, clauses, current_year, open_club, record_of, ride_to, save_elsewhere }

with test_tabs

test "an amendment waits for the next show, and leaves this year's dogs and marks alone" {
  tab = open_club(club_of(classic, [none]))
  before = tab.texts(css(".lineup li, .scorecard li"))
  carry(tab, "room to breathe", clause: "Amend a level back")
  expect tab.is_visible("For “a level back”, read “room to breathe”.")
  expect tab.is_visible("Amendment, in force from 1947")
  expect tab.texts(css(".lineup li, .scorecard li")) == before

  ride_to(tab, 1965)
  expect clauses(tab) == ["a shorter nose", "room to breathe", "legs in proportion"]
  expect tab.count(css(".rider")) == 0

  tab.click("1945")
  expect tab.texts(css(".lineup li, .scorecard li")) == before
  expect tab.count(css(".rider")) == 1 and tab.count(css(".onward, .rider button")) == 0
  tab.click("Return to 1965")
  expect current_year(tab) == "1965" and tab.count(css(".onward")) == 1
}

test "a second amendment at one stop takes the place of the first" {
  tab = open_club(club_of(classic, [none]))
  carry(tab, "a merry tail", clause: "a new clause")
  carry(tab, "nothing: strike it out", clause: "Amend a shorter nose")
  ride_to(tab, 1965)
  expect clauses(tab) == ["a level back", "legs in proportion"]
}

test "an amendment outlasts a reload, shows in another tab, and can be withdrawn" {
  tab = open_club(club_of(classic, [none]))
  carry(tab, "a merry tail", clause: "a new clause")
  tab.reload()
  expect tab.is_visible("Add “a merry tail”.") and open_tab("/").is_visible("Add “a merry tail”.")
  tab.click("Withdraw")
  ride_to(tab, 1965)
  expect clauses(tab) == ["a shorter nose", "a level back", "legs in proportion"]
}

test "a motion that's unfinished or abandoned changes nothing" {
  tab = open_club(club_of(classic, [none]))
  tab.click("Amend a clause")
  expect tab.is_disabled("Carry the motion")
  tab.click("nothing: strike it out")
  expect not tab.is_disabled("Carry the motion")
  tab.click("a new clause")
  expect tab.is_disabled("Carry the motion")
  tab.click("a merry tail")
  tab.press("escape")
  expect tab.count(css(".committee, .rider")) == 0
}

test "the committee marks just the clause and the words that are chosen" {
  tab = open_club(club_of(classic, [none]))
  tab.click("Amend a clause")
  for (clause, words) in [
    ("Amend a level back", "nothing: strike it out"),
    ("a new clause", "a merry tail"),
  ] {
    tab.click(clause)
    tab.click(words)
    expect tab.texts(css(".committee [aria-pressed=true]"))
      == [clause.strip_prefix("Amend ") else clause, words]
  }
}

test "the committee offers nothing that would break the standard" {
  lone = open_club(club_of([:level_back], [none]))
  lone.click("Amend a clause")
  expect lone.texts(css(".committee .blank")) == ["a new clause"]
  expect lone.is_disabled(css(".phrase-book button", text: "a level back"))

  full = open_club(club_of(Phrase.all[..5], [none]))
  full.click("Amend a clause")
  expect full.texts(css(".committee .blank")) == ["nothing: strike it out"]
}

test "the committee breaks up if another tab rides on" {
  tab = open_club(club_of(classic, [none]))
  tab.click("Amend a clause")
  tab.click("a merry tail")
  ride_to(open_tab("/"), 1965)
  expect tab.count(css(".committee")) == 0 and current_year(tab) == "1965"
}

test "a tab that has been asleep can't amend a later stop, or withdraw the amendment made there" {
  is_withdrawing = each(false, true)
  tab = open_club(club_of(classic, [none]))
  carry(tab, "a rich color", clause: "a new clause")
  later = record_of(club_of(classic, [none, none]), proposal: :add(:easy_breath))
  save_elsewhere(tab, later, is_heard: false)
  if is_withdrawing {
    tab.click("Withdraw")
  } else {
    carry(tab, "a merry tail", clause: "a new clause")
  }

  expect current_year(tab) == "1965"
  expect tab.texts(css(".rider .wording")) == ["Add “room to breathe”."]
  expect tab.has_text(
    css(".toasts"),
    "Your breed has changed in another tab, so nothing was amended.",
  )
}

test "a motion on a clause that another tab has done away with isn't carried in silence" {
  tab = open_club(club_of(classic, [none, none]))
  tab.click("Amend a clause")
  tab.click("a merry tail")
  struck = club_of(classic, [none, :strike(:shorter_nose)])
  save_elsewhere(tab, record_of(struck, proposal: :add(:easy_breath)))
  tab.click("Carry the motion")
  expect tab.texts(css(".rider .wording")) == ["Add “room to breathe”."]
  expect tab.has_text(css(".toasts"), "so nothing was amended.")
}

test "one of two clauses can be struck out" {
  tab = open_club(club_of([:level_back, :merry_tail], [none]))
  carry(tab, "nothing: strike it out", clause: "Amend a merry tail")
  ride_to(tab, 1965)
  expect clauses(tab) == ["a level back"]
}

// What all three rooms say about the floor that's being visited. It leaves out the counts of
// puppies, which aren't born until the next ride, and the amendment that was made there.
fn read_floor(tab: BrowserTab) -> List<Text> {
  tab.click("Stud book")
  records = tab.texts(css(".pedigree li, .results .hint, .results tbody tr > :not(:last-child)"))
  tab.click("Portrait gallery")
  gallery = tab.texts(css(".painting figcaption, .exaggerations, .plaque li, .trend figcaption"))
  tab.click("Show ring")
  records + gallery + tab.texts(css(".lineup li, .report, .scorecard li, .total, .news"))
}

test "after a century of amendments, each earlier floor reads as it did at the time" {
  set_time_limit(120s)
  tab = open_club(club_of(classic, [none]))
  motions = [
    ("a new clause", "a merry tail"),
    ("Amend a shorter nose", "room to breathe"),
    ("Amend a level back", "nothing: strike it out"),
    ("Amend legs in proportion", "nothing to excess"),
  ]
  var seen = List<List<Text>>()
  for i, (clause, words) in motions {
    seen.push(read_floor(tab))
    carry(tab, words, clause: clause)
    ride_to(tab, 1965 + 20 * i)
  }

  expect clauses(tab) == ["room to breathe", "nothing to excess", "a merry tail"]
  for i, then in seen {
    tab.click("{1945 + 20 * i}")
    expect then.size > 24 * 6 and read_floor(tab) == then
  }
}

fn is_focus_above_footer(tab: BrowserTab) -> Bool {
  focused = tab.bounding_box(css(":focus"))
  focused.y >= 0.0 and focused.y + focused.height <= tab.bounding_box(css(".committee footer")).y
}

test "in a short window, a phrase that's reached by Tab isn't hidden by the committee's footer" {
  tab = open_club(club_of(classic, [none]))
  tab.resize(1280, 600)
  tab.click("Amend a clause")
  tab.press_in("an air of being ready to spring", "tab")
  expect tab.is_focused("a luxurious coat") and is_focus_above_footer(tab)
}

test "every phrase can be seen as Tab reaches it, in any window, below the longest motion" {
  set_time_limit(120s)
  (width, height) = each((1280, 600), (1024, 500), (640, 360), (360, 640), (320, 480))
  tab = open_club(club_of([:ready_to_spring], [none]))
  tab.resize(width, height)
  tab.click("Amend a clause")
  tab.click("ears that frame the face")
  tab.focus("a new clause")
  for _ in 1..Phrase.all.size {
    tab.press("tab")
    expect is_focus_above_footer(tab)
  }

  expect tab.is_focused("a rich color")
}
