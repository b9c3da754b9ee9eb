import test_tabs { BrowserTab, css, open_tab, wait }
import ./rules/helpers { classic, club_of, forged_clubs, outcrossed, welcomed }
import ./visits {
  carry, clauses, current_year, open_club, record_of, recorded, ride_to, save_elsewhere, start_over,
}

with test_tabs

fn friends_club() -> Club {
  Club { ..club_of(classic, [none, :add(:merry_tail)], seed: 9), breed: "Chien très ~long?" }
}

// Copies the link, and returns what follows its question mark.
fn copy_query(tab: BrowserTab) -> Text {
  tab.click("Copy link")
  (tab.copied() else "").cut('?').1 else panic("no link was copied")
}

test "a friend who opens a copied link meets the same dogs, and can ride on" {
  tab = open_club(friends_club())
  query = copy_query(tab)
  friend = open_tab("/?{query}", browser: "friend")
  expect friend.texts(css("h1")) == ["Chien très ~long?"]
  expect friend.texts(css(".lineup li, .scorecard li"))
    == tab.texts(css(".lineup li, .scorecard li"))

  ride_to(friend, 1985)
  friend.reload()
  expect current_year(friend) == "1985" and friend.count(css("dialog")) == 0
}

test "a link leaves out what's been decided since the last ride, and its sender keeps that" {
  tab = open_club(club_of(classic, [none, none]))
  carry(tab, "room to breathe")
  tab.click("Outcross")
  tab.click("Choose Shep VII")
  query = copy_query(tab)
  expect tab.has_text(css(".toasts"), "Link copied. Whoever opens it will meet the same dogs.")
  friend = open_tab("/?{query}", browser: "friend")
  expect friend.texts(css(".ring hgroup")) == ["Hazel VII Champion of 1965"]
  expect friend.count(css(".rider")) == 0

  tab.visit("/?{query}")
  expect tab.count(css("dialog")) == 0
  expect tab.texts(css(".rider .wording"))
    == ["For “a shorter nose”, read “room to breathe”.", "Outcross to Shep VII, a farm dog."]
}

test "a link asks before it replaces the player's own breed" {
  tab = open_club(club_of(classic, [none]))
  tab.visit("/?breed={code_for(friends_club())}")
  tab.click("Cancel")
  expect tab.texts(css("h1")) == ["Test Hound"]
  tab.visit("/?breed={code_for(friends_club())}")
  tab.click("Open it")
  expect tab.texts(css("h1")) == ["Chien très ~long?"]
}

test "a link to one's own breed, as it once was, says how many years would be lost" {
  tab = open_club(club_of(classic, [none, none, none, none, none]))
  tab.visit("/?breed={code_for(club_of(classic, [none]))}")
  expect tab.texts(css("dialog :is(h2, p)")) == [
    "Open the Test Hound?",
    "It has reached 1945, and will take the place of your Test Hound, which has reached 2025.",
  ]
}

test "a yes to a link doesn't throw away a breed that was founded after the question" {
  asking = open_club(club_of(classic, [none]))
  asking.visit("/?breed={code_for(friends_club())}")
  other = open_tab("/")
  start_over(other)
  other.type("Name of the breed", "Sofa Hound")
  other.click("a rich color")
  other.click("Sign it, and step into the elevator")
  wait(5s)

  asking.click("Open it")
  expect other.texts(css("h1")) == ["Sofa Hound"]
  expect asking.has_text(css("dialog"), "will take the place of your Sofa Hound")
  asking.click("Open it")
  expect other.texts(css("h1")) == ["Chien très ~long?"]
}

test "a yes to a link is only taken for the record that the question described" {
  (own, rode_on) = (club_of(classic, [none]), club_of(classic, [none, none]))
  (newest, is_heard) = (each(own, rode_on, club_of([:merry_tail], [none])), each(true, false))
  tab = open_club(own)
  tab.visit("/?breed={code_for(friends_club())}")
  save_elsewhere(tab, record_of(newest), is_heard: is_heard)
  tab.click("Open it")
  if newest != own {
    expect tab.has_text(
      css("dialog"),
      "your Test Hound, which has reached {1925 + 20 * newest.rides.size}.",
    )
    tab.click("Cancel")
  }

  expect tab.count(css("dialog")) == 0
  expect recorded(tab).club == if newest == own { friends_club() } else { newest }
}

test "a link is opened if another tab starts over while it's asking" {
  tab = open_club(club_of(classic, [none]))
  tab.visit("/?breed={code_for(friends_club())}")
  save_elsewhere(tab, none)
  tab.click("Open it")
  expect tab.count(css("dialog")) == 0 and recorded(tab).club == friends_club()
}

test "a link that's broken or forged is turned away" {
  set_time_limit(120s)
  for code in forged_clubs().map(code_for) + [code_for(friends_club()).first_bytes(40), "!"] {
    tab = open_club(club_of(classic, [none]))
    tab.visit("/?breed={code}")
    expect tab.has_text(css(".toasts"), "That link doesn't lead to a breed.")
    expect tab.texts(css("h1")) == ["Test Hound"]
  }
}

// This was copied from the page, and has each kind of amendment. Links that are out there can't be
// updated, so neither can this.
const sent_code =
  "eyJicmVlZCI6IkNoaWVuIHRyw6hzIH5sb25nPyIsInNlZWQiOjQwMDAwMDAwMDAsInN0YW5kYXJkIjp7ImNsYXVz"
    + "ZXMiOlsic2hvcnRlcl9ub3NlIiwibGV2ZWxfYmFjayIsImxlZ3NfaW5fcHJvcG9ydGlvbiJdfSwicmlkZXMiOlt7"
    + "fSx7ImFtZW5kbWVudCI6eyJhZGQiOiJzb3VuZF9nYWl0In19LHsiYW1lbmRtZW50Ijp7InJld29yZCI6WyJzaG9y"
    + "dGVyX25vc2UiLCJlYXN5X2JyZWF0aCJdfX0seyJhbWVuZG1lbnQiOnsic3RyaWtlIjoibGV2ZWxfYmFjayJ9fV19"

test "a link that was sent long ago still leads to the same dogs" {
  tab = open_tab("/?breed={sent_code}")
  expect tab.texts(css("h1, .ring hgroup")) == ["Chien très ~long?", "Muffin XIII Champion of 2005"]
  expect clauses(tab) == ["room to breathe", "legs in proportion", "a sound way of going"]
}

test "a link that was sent before there were outcrosses can still make one" {
  tab = open_tab("/?breed={sent_code}")
  tab.click("Outcross")
  tab.click("Choose Shep XIII")
  ride_to(tab, 2025)
  expect tab.is_visible("The club's one outcross was used in 2005.")
}

// A link's record, with an outcross, just as the page first wrote it.
const outcrossed_record =
  `{"breed":"Test Hound","seed":1,"standard":{"clauses":["shorter_nose","luxurious_coat"]`
    + `},"rides":[{},{},{},{"amendment":{"reword":["luxurious_coat","easy_breath"]},"outcross":4},{}]}`

// The dogs of 2025, and then a pedigree that has farm dogs in it.
fn read_dogs(tab: BrowserTab) -> List<Text> {
  ring = tab.texts(css(".lineup li, .scorecard li, .news"))
  tab.click("Stud book")
  tab.type("Year of the show", "1987")
  ring + tab.texts(css(".lineage, .pedigree li, .results tbody tr"))
}

test "a link carries the outcross, with the same dogs, farm dogs and pedigrees" {
  tab = open_club(welcomed(sire: 4))
  query = copy_query(tab)
  expect query == "breed={codec.base64_url(outcrossed_record)}"
  friend = open_tab("/?{query}", browser: "friend")
  expect read_dogs(friend) == read_dogs(tab)
  expect friend.texts(css("[aria-label=Parents] .name"))[0] == "Moss X"
}

test "a link is turned away with a second outcross, one in 1925, or a sire who wasn't offered" {
  altered = each(
    outcrossed_record.replace(`{}]`, `{"outcross":0}]`),
    outcrossed_record.replace(`,"outcross":4`, "").replace(`[{}`, `[{"outcross":4}`),
    outcrossed_record.replace(`"outcross":4`, `"outcross":5`),
    outcrossed_record.replace(`"outcross":4`, `"outcross":8`),
    outcrossed_record.replace(`"outcross":4`, `"outcross":24`),
    outcrossed_record.replace(`"outcross":4`, `"outcross":-2`),
  )
  tab = open_tab("/?breed={codec.base64_url(altered)}")
  expect tab.has_text(css(".toasts"), "That link doesn't lead to a breed.")
  expect tab.texts(css("h1")) == ["The Breed Standard"]
}

test "a farm dog's pedigree makes way when another tab opens the breed without its outcross" {
  uncrossed = club_of(classic, [none, none, none, none])
  tab = open_club(outcrossed(uncrossed, 1985, sire: 2))
  tab.click("Stud book")
  tab.type("Year of the show", "1987")
  tab.click(css(".results button", text: "Rufus XI"))
  tab.click(css("[aria-label=Parents] li:first-child button"))
  expect tab.is_visible("The pedigree of Shep X") and tab.screen().contains("farm blood")

  open_tab("/?breed={code_for(uncrossed)}").click("Open it")
  for words in ["Something went wrong", "Shep X", "farm blood"] {
    expect not tab.screen().contains(words)
  }

  [dog, sire, ..] = tab.texts(css(".pedigree .name")) else panic("no pedigree")
  expect tab.is_visible("The pedigree of {dog}")
  expect tab.texts(css(".results [aria-current=true]")) == [dog]
  tab.click(css("[aria-label=Parents] li:first-child button"))
  expect tab.is_visible("The pedigree of {sire}")
  expect tab.texts(css("[aria-label='The dog'] .name")) == [sire]
}
