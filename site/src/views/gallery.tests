import test_tabs { BrowserTab, css }
import ../rules/anatomy { measure }
import ../rules/helpers { book_of, classic, club_of, no_excess_in_1965, rescued, welcomed }
import ../rules/names { name_of }
import ../rules/phrases { Phrase }
import ../visits { open_club }

with test_tabs

// The troubles and recoveries below a portrait.
fn plaque_of(tab: BrowserTab, name: Str) -> List<Text> {
  sitters = tab.texts(css(".gallery > ol figcaption"))
  at = sitters.find_where(it => it.starts_with("{name},")) else panic("no portrait")
  tab.texts(css(".gallery > ol > li:nth-child({at + 1}) :is(.ailing, .cured)"))
}

test "the gallery has a champion for each decade up to the floor that's being visited" {
  tab = open_club(club_of([:shorter_nose], no_excess_in_1965))
  book = book_of([:shorter_nose], no_excess_in_1965)
  tab.click("Portrait gallery")
  expect tab.count(css(".gallery > ol .painting")) == 11
  tab.click("1945")
  names = [0, 5, 10].map(number => name_of(book.generations[number].champion().id))
  expect tab.texts(css(".painting figcaption"))
    == ["{names[0]}, 1925", "{names[1]}, 1935", "{names[2]}, 1945"]
}

test "the plaques record the exaggeration, the trouble, the amendment and the recovery" {
  tab = open_club(club_of([:shorter_nose], no_excess_in_1965))
  body = book_of([:shorter_nose], no_excess_in_1965).at(2).champion().body
  percent = measure(body, :muzzle) * 100 / measure(body, :skull)
  tab.click("Portrait gallery")
  expect tab.texts(css(".gallery > ol .exaggerations"))[0] == "A dog, as found."
  expect tab.texts(css(".gallery > ol .exaggerations"))[4].starts_with("Much shorter nose")
  expect tab.texts(css(".gallery > ol > li:nth-child(5) .ailing"))[0]
    == "Snores while awake: muzzle {percent}% of skull"
  expect tab.count(css(".gallery .wording")) == 1
  expect tab.texts(css(".gallery > ol > li:nth-child(5) .wording"))
    == ["For “a shorter nose”, read “nothing to excess”."]
  expect tab.texts(css(".cured"))
      .count(it => it.starts_with("Recovered from “Snores while awake”: muzzle"))
    == 1
  expect tab.texts(css(".receding")).any(it => it.contains("nose"))
}

test "the plaque of the stop that outcrossed names the sire, below its amendment" {
  tab = open_club(welcomed(sire: 2))
  tab.click("Portrait gallery")
  expect tab.texts(css(".gallery > ol > li:has(.wording) :is(figcaption, .wording)"))[1..]
    == ["For “a luxurious coat”, read “room to breathe”.", "Outcross to Shep X, a farm dog."]
  expect tab.texts(css(".gallery > ol > li:has(.outcross) figcaption"))[0].ends_with(", 1985")
  tab.click("1965")
  expect tab.count(css(".gallery .wording")) == 0
}

test "a nose that comes back by small steps is recorded as less extreme" {
  tab = open_club(club_of(classic, no_excess_in_1965, seed: 18))
  tab.click("Portrait gallery")

  // From 1965, it's 300, 231, 185, 161, 137, 105 and 100 levels short of the foundation stock's.
  expect tab.has_text(css(".gallery > ol > li:nth-child(5) .exaggerations"), "shorter nose")
  expect tab.texts(css(".gallery > ol > li:nth-child(9) .receding")).any(it => it.contains("nose"))
}

test "a recovery gives the proportion as it now is" {
  tab = open_club(club_of([:shorter_nose], no_excess_in_1965))
  sitters = portraits(book_of([:shorter_nose], no_excess_in_1965).generations)
  body = sitters.first_where(it => it.cured.has(:smothered))?.dog.body else panic("no recovery")
  percent = measure(body, :fold) * 100 / measure(body, :muzzle)
  tab.click("Portrait gallery")
  expect tab.texts(css(".gallery > ol .cured"))
    .has("Recovered from “Skin folds over the nostrils”: skin fold {percent}% of muzzle")
}

test "a recovery says what from" {
  tab = open_club(club_of([:shorter_nose], no_excess_in_1965))
  tab.click("Portrait gallery")
  expect tab.texts(css(".gallery > ol > li:has(.cured) figcaption"))
    == ["Edith XII, 1995", "Philippa XV, 2015"]
  expect tab.texts(css(".gallery > ol .cured")) == [
    "Recovered from “Skin folds over the nostrils”: skin fold 28% of muzzle",
    "Recovered from “Snores while awake”: muzzle 41% of skull",
  ]
}

test "each trouble that leaves the plaques is named as a recovery, in the same words" {
  clauses: List<Phrase> = each(
    [:shorter_nose, :level_back, :low_stance, :framing_ears, :luxurious_coat],
    [:elegant_outline, :proud_carriage, :brainy_head, :ready_to_spring, :lap_sized],
  )
  tab = open_club(club_of(clauses, [
    none,
    :reword(clauses[0], :no_excess),
    :reword(clauses[1], :sound_gait),
    :reword(clauses[2], :easy_breath),
    :strike(clauses[3]),
  ]))
  tab.click("Portrait gallery")
  expect tab.count(css(".gallery > ol .cured")) >= 3
  for plaque in 2..=11 {
    had = tab.texts(css(".gallery > ol > li:nth-child({plaque - 1}) .ailing strong"))
    has = tab.texts(css(".gallery > ol > li:nth-child({plaque}) .ailing strong"))
    expect tab.texts(css(".gallery > ol > li:nth-child({plaque}) .cured strong"))
      == had.filter(it => not has.has(it)).map(it => "Recovered from “{it.cut(':').0}”:")
  }
}

test "the plaques give large proportions as multiples, for troubles and recoveries alike" {
  tab = open_club(rescued())
  tab.click("Portrait gallery")
  pearl = plaque_of(tab, "Pearl XII")
  expect pearl.has("An aching, sagging spine: back 3.5 times leg")
  expect pearl.has("Recovered from “Each stair is a cliff”: leg 128% of stair")
  expect plaque_of(tab, "Bertie XIV").has("An aching, sagging spine: back 4 times leg")
  expect plaque_of(tab, "Button XV")
    .has("Recovered from “An aching, sagging spine”: back 2.7 times leg")
}

test "a champion who's only just past a limit has one figure, wherever it's given" {
  tab = open_club(club_of([:level_back], [none], seed: 5))
  report: List<Text> = [
    "The back (67.7 cm) is 3.24 times the leg (20.9 cm). Sound is at most 3.2 times.",
  ]
  expect tab.texts(css(".report .cause")) == report
  tab.click("Outcross")
  expect tab.texts(css(".champion .cause")) == report
  tab.click("Cancel")
  tab.click("Portrait gallery")
  expect plaque_of(tab, "Mungo IV").has("An aching, sagging spine: back 3.24 times leg")
  expect tab.texts(css(".trend figcaption span"))[0].ends_with("and 3.24 times in 1945.")
}
