import test_tabs { BrowserTab, css }
import ../rules/helpers { book_of, classic, club_of, farm_males, shunned, welcomed }
import ../rules/names { ordinal }
import ../rules/phrases { Phrase }
import ../rules/standard { Amendment }
import ../visits { open_club }

with test_tabs

const century: List<Amendment?> = [none, none, none, none, none]

// A select cuts its words short without overflowing, so only its width shows that it has.
fn year_width(tab: BrowserTab) -> F64 { tab.bounding_box("Year of the show").width }

fn column(tab: BrowserTab, number: Int) -> List<Text> {
  tab.texts(css(".results tbody tr > :nth-child({number})"))
}

test "the stud book opens at the dog in the ring, with its recorded parents" {
  tab = open_club(club_of(classic, [none]))
  dog = book_of(classic, [none]).at(1).ranking()[2]
  parents = dog.parents else panic("no parents")
  tab.click(css(".lineup li:nth-child(3) button"))
  tab.click("Stud book")
  expect tab.is_visible("The pedigree of {name_of(dog.id)}")
  expect tab.texts(css("[aria-label=Parents] .name"))
    == [name_of(parents.sire), name_of(parents.dam)]
  expect column(tab, 4)[2] == name_of(parents.sire) and column(tab, 5)[2] == name_of(parents.dam)
  expect column(tab, 6)[2] == "not yet"
}

test "ancestors can be followed all the way back to the farm" {
  tab = open_club(club_of(classic, [none]))
  tab.click("Stud book")
  for year in [1939, 1933, 1927] {
    tab.click(css("[aria-label=Great-grandparents] li:first-child button"))
    expect tab.is_visible("The show of {year}")
  }

  tab.click(css("[aria-label=Parents] li:last-child button"))
  expect tab.has_text(css(".lineage"), "is foundation stock")
    and tab.count(css(".pedigree li")) == 1
}

test "a show's results go by that year's standard, and the winners have the puppies" {
  amendments: List<Amendment?> = [none, :reword(:shorter_nose, :merry_tail)]
  tab = open_club(club_of([:shorter_nose], amendments))
  book = book_of([:shorter_nose], amendments)
  tab.click("Stud book")
  tab.type("Year of the show", "1947")
  expect tab.is_visible("Judged for “a merry tail”.")
  curls = book.generations[11].dogs.map(dog => dog.body.level(:curl)).sorted().reversed()
  expect column(tab, 3) == curls.map(curl => (F64(curl) / 10.0).to_fixed(1))

  tab.type("Year of the show", "1945")
  expect tab.is_visible("Judged for “a shorter nose”.")
  puppies = column(tab, 6).map(text => text.to_int() else panic("not a count"))
  expect puppies.sum() == 48 and puppies[0] > 0 and puppies[23] == 0
}

test "the results and the pedigree place each dog by the standard of its own show" {
  amendments: List<Amendment?> = [none, :reword(:shorter_nose, :merry_tail)]
  tab = open_club(club_of([:shorter_nose], amendments))
  book = book_of([:shorter_nose], amendments)
  tab.click("Stud book")
  expect tab.texts(css(".records option")) == List.filled_by(21, i => "{1925 + 2 * i}")

  tab.type("Year of the show", "1947")
  by_tail = book.generations[11].dogs.sorted_by(dog => -dog.body.level(:curl))
  curls = by_tail.map(dog => dog.body.level(:curl))
  expect column(tab, 2) == by_tail.map(dog => name_of(dog.id))
  expect column(tab, 1) == curls.map(curl => "{1 + curls.count(other => other > curl)}")

  // The parents of 1947 were shown in 1945, when it was noses that counted.
  noses = book.generations[10].dogs.map(dog => dog.body.level(:muzzle))
  for dog in by_tail[..4] {
    tab.click(css(".results button", text: name_of(dog.id)))
    parents = dog.parents else panic("no parents")
    expect tab.texts(css("[aria-label=Parents] small")) == [parents.sire, parents.dam].map(id => {
      if noses.find(noses.min() else 0) == id.entry { return "Champion of 1945" }
      "{ordinal(1 + noses.count(other => other < noses[id.entry]))} of 24 in 1945"
    })
  }
}

test "a name in the results opens that dog's pedigree" {
  tab = open_club(club_of(classic, [none]))
  tab.click("Stud book")
  last = column(tab, 2)[23]
  tab.click(css(".results button", text: last))
  expect tab.is_visible("The pedigree of {last}")
}

test "the first show has no parents, and a dog can be chosen after sorting it by puppies" {
  tab = open_club(club_of(classic, [none]))
  tab.click("Stud book")
  tab.type("Year of the show", "1925")
  rows = css(".results tbody tr")
  expect tab.texts(rows)[0] == "1 Poppy 211.0 — — 8"

  tab.click("Puppies")
  tab.click("Puppies")
  expect tab.texts(rows)[..3]
    == ["3 Biscuit 209.8 — — 10", "4 Humphrey 208.9 — — 9", "1 Poppy 211.0 — — 8"]
  tab.click(css(".results button", text: "Biscuit"))
  expect tab.is_visible("The pedigree of Biscuit")
  expect tab.has_text(css(".lineage"), "Biscuit is foundation stock")
}

test "a pedigree counts its founders, and shades the dogs that it has twice" {
  tab = open_club(club_of(classic, [none]))
  book = book_of(classic, [none])
  founders = Set.of(pedigree(book, book.at(1).champion().id, 10)[10]).size
  tab.click("Stud book")
  expect tab.has_text(css(".lineage"), "descends from {founders} of the 24 foundation dogs")

  names = tab.texts(css(".pedigree .name"))
  repeated = names.filter(name => names.count(other => other == name) > 1)
  expect not repeated.is_empty() and tab.texts(css(".pedigree .repeated .name")) == repeated
}

test "a crossbred dog's pedigree runs through the farm, back to the foundation stock" {
  set_time_limit(120s)
  tab = open_club(shunned(sire: each(farm_males)))
  tab.click("Stud book")
  tab.type("Year of the show", "1987")
  tab.click(css(".results button", text: "Rufus XI"))
  expect tab.texts(css("[aria-label='The dog'] .farm-blood")) == ["50% farm blood"]
  expect tab.texts(css("[aria-label=Parents] small"))[0] == "Farm dog, born 1985"
  expect tab.texts(css("[aria-label=Parents] .farm-blood")) == ["100% farm blood"]
  expect tab.texts(css("[aria-label=Grandparents] small"))[..2]
    == List.filled(2, "Farm dog, born 1983")
  expect column(tab, 4)[12..] == List.filled(12, tab.texts(css("[aria-label=Parents] .name"))[0])

  for step in 0..10 {
    tab.click(css("[aria-label=Great-grandparents] li:nth-child({1 + step % 4}) button"))
  }

  expect tab.texts(css("[aria-label='The dog'] small")) == ["Farm dog, born 1927"]
  expect tab.has_text(css(".lineage"), "descends from 2 of the 24 foundation dogs")
  [sire, dam] = tab.texts(css("[aria-label=Parents] .name")) else panic("no parents")
  expect sire is "Monty" | "Otto" and dam is "Beatrix" | "Clover"
  expect tab.count(css("[aria-label=Parents] .farm-blood")) == 0
}

test "beside a farm dog's pedigree, the results are still the club's 24, and lead to club dogs" {
  tab = open_club(shunned())
  tab.click("Stud book")
  tab.type("Year of the show", "1985")
  names = column(tab, 2)
  expect tab.texts(css(".results [aria-current=true]")) == ["Dudley X"]
  tab.type("Year of the show", "1987")
  tab.click(css(".results button", text: "Rufus XI"))
  tab.click(css("[aria-label=Parents] li:first-child button"))
  expect tab.is_visible("The pedigree of Laddie IX") and tab.is_visible("The show of 1985")
  expect column(tab, 2) == names and tab.count(css(".results [aria-current=true]")) == 0
  tab.click(css(".results button", text: "Dudley X"))
  expect tab.is_visible("The pedigree of Dudley X")
}

test "the Puppies column is whole beside a sire with a long name" {
  tab = open_club(club_of(classic, century, seed: 3))
  tab.resize(1280, 900)
  tab.click("Stud book")
  expect column(tab, 4).has("Wellington XVII") and column(tab, 6) == List.filled(24, "not yet")
  expect not tab.overflows_horizontally(css("html, .results, .data-table"))
}

test "on a phone, the year is whole beside a long heading" {
  clauses: List<Phrase> = [:luxurious_coat, :framing_ears, :thoughtful_brow, :low_stance]
  tab = open_club(club_of(clauses, century, seed: 7))
  tab.resize(1280, 900)
  tab.click("Stud book")
  whole = year_width(tab)
  tab.resize(390, 800)
  expect tab.is_visible("The pedigree of Winston XVII")
  expect year_width(tab) == whole
}

// Above a phone's width, the results have to fit without scrolling too.
fn is_cut_off(tab: BrowserTab, width: Int) -> Bool {
  tab.overflows_horizontally(css("html, .records :is(.panel, header, h2, p, button, th, td)"))
    or (width > 600 and tab.overflows_horizontally(css(".results .data-table")))
}

test "nothing is cut off in any show of a century" {
  set_time_limit(120s)
  width = each(390, 1280)
  tab = open_club(club_of(classic, century, seed: 3))
  tab.resize(1280, 900)
  tab.click("Stud book")
  whole = year_width(tab)
  tab.resize(width, 900)
  for number in 0..=50 {
    tab.type("Year of the show", "{year_of(number)}")
    expect not is_cut_off(tab, width) and year_width(tab) == whole
  }
}

test "the longest name is whole as a dog, a sire and an ancestor, in a window of any width" {
  set_time_limit(120s)
  (year, name) = each((1999, "Wellington XIII"), (2025, "Bertie XVII"), (1993, "Monty XII"))
  tab = open_club(club_of(classic, century, seed: 3))
  tab.resize(1280, 900)
  tab.click("Stud book")
  tab.type("Year of the show", "{year}")
  tab.click(css(".results button", text: name))
  expect tab.has_text(css(".pedigree"), "Wellington")
  whole = year_width(tab)
  for width in 360..=1400 by 20 {
    tab.resize(width, 900)
    expect not is_cut_off(tab, width) and year_width(tab) == whole
  }
}

test "nothing is cut off in a pedigree that has farm dogs, in a window of any width" {
  set_time_limit(120s)
  tab = open_club(welcomed())
  tab.click("Stud book")
  tab.type("Year of the show", "1989")
  expect tab.has_text(css(".pedigree"), "100% farm blood")
  for width in 360..=1400 by 40 {
    tab.resize(width, 900)
    expect not is_cut_off(tab, width)
  }
}
