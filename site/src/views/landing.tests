// Another tab can put any record in this one's place, wherever the player has got to.
import test_tabs { BrowserTab, css, wait }
import ../art/skeleton { Skeleton }
import ../art/torso { trunk }
import ../rules/decisions { Decisions }
import ../rules/dogs { Dog, DogId }
import ../rules/farm { Farm }
import ../rules/helpers { classic, club_of, outcrossed }
import ../rules/names { name_of }
import ../rules/pedigrees { parents_of }
import ../visits { open_club, record_of, recorded, save_elsewhere }

with test_tabs

type Pastime =
  | watching_the_stairs
  | reading_a_pedigree
  | reading_a_farm_pedigree
  | looking_back_at_a_farm_pedigree
  | in_the_gallery
  | amending
  | meeting_the_farm_dogs
  | behind_closing_doors
  | between_floors
  | behind_opening_doors

fn plain(stops: Int, seed: u32 = 1) -> Club {
  club_of(classic, List.filled(stops, none), seed: seed)
}

fn crossed(stops: Int) -> Club { outcrossed(plain(stops), 1945) }

fn open_farm_pedigree(tab: BrowserTab) {
  tab.click("Stud book")
  tab.type("Year of the show", "1947")
  tab.click(css(".results tbody tr:last-child button"))
  tab.click(css("[aria-label=Parents] li:first-child button"))
  expect tab.texts(css("[aria-label='The dog'] small")) == ["Farm dog, born 1945"]
}

fn begin(pastime: Pastime) -> BrowserTab {
  tab = open_club(match pastime {
    :meeting_the_farm_dogs => plain(2)
    :looking_back_at_a_farm_pedigree => crossed(3)
    else => crossed(2)
  })

  tab.set_frame_rate(1)
  match pastime {
    :watching_the_stairs => {
      tab.click(css(".lineup li:last-child button"))
      tab.click("Try the stairs")
    }
    :reading_a_pedigree => tab.click("Stud book")
    :reading_a_farm_pedigree => open_farm_pedigree(tab)
    :looking_back_at_a_farm_pedigree => {
      tab.click("1965")
      open_farm_pedigree(tab)
    }
    :in_the_gallery => tab.click("Portrait gallery")
    :amending => tab.click("Amend a clause")
    :meeting_the_farm_dogs => tab.click("Outcross")
    :behind_closing_doors => ride_for(tab, 100ms)
    :between_floors => ride_for(tab, 2s)
    :behind_opening_doors => ride_for(tab, 4100ms)
  }

  tab
}

fn ride_for(tab: BrowserTab, time: Duration) {
  tab.click("Ride up to 1985")
  wait(time)
  expect tab.count(css(".porthole .dog")) == 1
}

// The club's dogs, the farm dogs that they descend from, and any farm dogs who are on offer.
fn dogs_of(book: Studbook) -> List<Dog> {
  var dogs = book.generations.flat_map(show => show.dogs)
  var ancestors: List<DogId> = if book.outcross is some(made) { [made.farm_sire.id] } else { [] }
  while not ancestors.is_empty() {
    dogs.append(ancestors.map(id => book.dog(id)))
    ancestors = parents_of(book, ancestors).sorted_by(id => id.entry)
    ancestors.dedup()
  }

  if book.may_outcross() {
    dogs.append(Farm(book.seed).males(book.at(book.floor).number))
  }

  dogs
}

// Every breed uses the same names, so a dog is known by the outline of its body.
fn strangers(tab: BrowserTab) -> Int {
  outline = ".dog clipPath path"
  book = recorded(tab).club?.studbook()
    else return tab.count(css(outline)) - tab.count(css(".founders {outline}"))

  // Only the elevator's champions go unnamed.
  screen = tab.screen()
  known = (
    dogs_of(book).filter(dog => screen.contains(name_of(dog.id)))
      + book.generations.map(show => show.champion())
  ).map(dog => "[d='{trunk(Skeleton(dog.body))}']")
  tab.count(css("{outline}:not({known.join(", ")})"))
}

fn expect_stud_book_to_agree(tab: BrowserTab) {
  [name] = tab.texts(css("[aria-label='The dog'] .name")) else panic("no dog")
  [standing] = tab.texts(css("[aria-label='The dog'] small")) else panic("no dog")
  expect tab.is_visible("The pedigree of {name}")
  expect tab.is_visible("The show of {standing.cut_last(' ').1 else ""}")
  expect tab.texts(css(".results [aria-current=true]")).has(name)
    != standing.starts_with("Farm dog")
}

test "whatever another tab saves, this one carries on, and shows only dogs of that breed" {
  set_time_limit(120s)
  pastime = each(Pastime.all)
  newest: Club? = each(
    none,
    club_of(classic, []),
    plain(2, seed: 2),
    outcrossed(club_of([:merry_tail], [none, none]), 1945),
    plain(1),
    plain(2),
    plain(3),
    crossed(3),
    outcrossed(plain(2), 1945, sire: 6),
    outcrossed(plain(3), 1965),
  )
  tab = begin(pastime)
  save_elsewhere(tab, record_of(newest))
  expect strangers(tab) == 0
  if tab.count(css(".records")) > 0 { expect_stud_book_to_agree(tab) }
  for pause in [1s, 4s] {
    if tab.count(css(".elevator")) == 0 { break }
    wait(pause)
    expect strangers(tab) == 0
  }

  expect tab.count(css(".elevator")) == 0
  expect tab.count(css(".landing")) == Int(newest?.studbook() is not none)
}

test "a pedigree stays open while another tab only adds to the breed's history" {
  tab = begin(:looking_back_at_a_farm_pedigree)
  before = tab.texts(css(".records"))
  rode_on = crossed(3).after_ride(Decisions { amendment: :add(:merry_tail) })
  save_elsewhere(tab, record_of(rode_on))
  expect tab.is_enabled("2005") and tab.texts(css(".records")) == before
}
