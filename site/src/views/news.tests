import test_tabs { BrowserTab, css }
import ../rules/helpers {
  book_for, book_of, classic, club_of, farm_males, no_excess_in_1965, outcrossed, shunned,
  trace_of_the_farm, welcomed,
}
import ../visits { open_club }

with test_tabs

fn news(tab: BrowserTab) -> List<Text> {
  reasons = tab.texts(css(".news li .hint"))
  listed = tab.texts(css(".news li strong"))
  List.filled_by(listed.size, i => "{listed[i]}: {reasons[i]}")
}

test "the news says what was asked for, and what came with it" {
  tab = open_club(club_of([:shorter_nose], [none]))
  book = book_of([:shorter_nose], [none])
  expect tab.texts(css(".news h2")) == ["Since 1925"]
  expect tab.texts(css(".news .rewarded strong")) == ["shorter nose"]
  expect tab.texts(css(".news .rewarded .hint")) == ["Rewarded by “a shorter nose”."]
  expect tab.texts(css(".news .dragged strong")).has("bigger eyes")
  expect tab.texts(css(".news .dragged .hint")).all(it => it == "Dragged along by the nose.")

  (from, to) = (typical(book.at(0)).level(:muzzle), typical(book.at(1)).level(:muzzle))
  expect tab.attribute(css(".news .rewarded .travel"), "d") == "M{from} 0H{to}"
  tab.click("1925")
  expect tab.count(css(".news")) == 0
}

test "with nothing to list, the news says so, and still says that size is allowed for" {
  tab = open_club(club_of([:merry_tail], [none, none, none]))
  expect tab.texts(css(".news h2")) == ["Since 1965"]
  expect tab.is_visible("The breed has hardly changed.") and news(tab) == []
  expect tab.has_text(css(".news"), "Size is allowed for")
}

test "the news goes by the standard as it was amended" {
  tab = open_club(club_of([:shorter_nose], [none, :reword(:shorter_nose, :noble_muzzle)]))
  expect tab.texts(css(".news h2")) == ["Since 1945"]
  expect tab.texts(css(".news .rewarded strong")) == ["longer nose"]
}

test "“nothing to excess” is named for each change back toward the ordinary" {
  tab = open_club(club_of([:shorter_nose], no_excess_in_1965[..3], seed: 2))
  listed = [
    "higher ear set", "smaller head", "more markings", "shorter legs", "larger size",
    "smaller eyes", "tighter skin", "longer nose",
  ]
  expect news(tab) == listed.map(change => "{change}: Rewarded by “nothing to excess”.")
}

test "a trait that passes its ordinary level and ends farther from it was only dragged along" {
  tab = open_club(club_of([:shorter_nose], no_excess_in_1965))
  expect news(tab)
    == ["longer nose: Rewarded by “nothing to excess”.", "smaller eyes: Dragged along by the nose."]
}

test "“nothing to excess” shares the credit with the other clauses" {
  tab = open_club(club_of(classic, no_excess_in_1965[..3]))
  expect news(tab) == [
    "longer back: Rewarded by “a level back”.",
    "longer nose: Rewarded by “nothing to excess” and “legs in proportion”.",
    "longer legs: Rewarded by “nothing to excess” and “legs in proportion”.",
    "shorter neck: Rewarded by “nothing to excess”.",
    "straighter tail: Rewarded by “nothing to excess”.",
  ]
}

test "each of the classic three is named for its own work" {
  tab = open_club(club_of(classic, [none, none]))
  expect news(tab) == [
    "shorter legs: Rewarded by “legs in proportion”.",
    "shorter nose: Rewarded by “a shorter nose” and “legs in proportion”.",
    "longer back: Rewarded by “a level back”.",
    "bigger eyes: Dragged along by the nose.",
    "looser skin: Dragged along by the nose.",
    "heavier build: Dragged along by the legs.",
  ]
}

fn opening(tab: BrowserTab) -> List<Text> { tab.texts(css(".news h2 + .legacy")) }

fn came_in(tab: BrowserTab) -> List<Text> {
  news(tab).filter(line => line.ends_with("Came in with the farm blood."))
}

test "blood that the judges won't have is bred out, and nothing came in with it" {
  tab = open_club(shunned(sire: each(farm_males)))
  for year in [2025, 2005] {
    tab.click("{year}")
    expect opening(tab) == ["The farm blood was bred out by 1989"] and came_in(tab) == []
  }

  tab.click("1985")
  expect opening(tab) == [] and came_in(tab) == []
}

test "blood that takes is reported at every later stop, and gets credit only at the first" {
  tab = open_club(welcomed(sire: each(farm_males)))
  expect opening(tab) == ["Farm blood: 50% of the average dog"] and came_in(tab) == []
  tab.click("2005")
  expect opening(tab) == ["Farm blood: 50% of the average dog"]
  expect came_in(tab).has("shorter coat: Came in with the farm blood.")
  expect news(tab).has("longer nose: Rewarded by “room to breathe”.")
}

test "the average dog's farm blood is that of all 24" {
  club =
    outcrossed(club_of([:merry_tail], [none, :reword(:merry_tail, :rich_color)], seed: 3), 1945)
  shares = book_for(club).at(2).dogs.map(dog => F64(dog.farm_lines) / F64(1 << 20))
  expect shares.min() != shares.max()
  expect opening(open_club(club))
    == ["Farm blood: {(100.0 * shares.sum() / 24.0).to_fixed(0)}% of the average dog"]
}

test "blood that lingers is bred out by the first show without any, and gets no credit" {
  club = outcrossed(club_of([:merry_tail], [none, :reword(:merry_tail, :rich_color)]), 1945)
  carriers =
    book_for(club).generations[13..=14].map(show => show.dogs.any(dog => dog.farm_lines > 0))
  tab = open_club(club)
  expect carriers == [true, false] and opening(tab) == ["The farm blood was bred out by 1953"]
  expect came_in(tab) == []
}

test "a trace of farm blood is under 1%, in each dog and in the average" {
  tab = open_club(trace_of_the_farm())
  expect tab.texts(css(".ring h2")) == ["Fergus VII"]
  expect tab.texts(css(".lineup .farm-blood")) == List.filled(24, "under 1% farm blood")
  expect opening(tab) == ["Farm blood: under 1% of the average dog"]
}
