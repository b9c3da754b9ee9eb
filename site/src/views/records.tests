import test_tabs { BrowserTab, css }
import ../rules/helpers { book_of, classic, club_of }
import ../rules/standard { Amendment }
import ../visits { open_club }

with test_tabs

fn column(tab: BrowserTab, number: Int) -> List<Text> {
  tab.texts(css(".results tbody tr > :nth-child({number})"))
}

test "the stud book opens at the dog in the ring, with its recorded parents" {
  tab = open_club(club_of(classic, [none]))
  dog = book_of(classic, [none]).at(1).ranking()[2]
  parents = dog.parents else panic("no parents")
  tab.click(css(".lineup li:nth-child(3) button"))
  tab.click("Stud book")
  expect tab.is_visible("The pedigree of {name_of(dog.id)}")
  expect tab.texts(css("[aria-label=Parents] .name"))
    == [name_of(parents.sire), name_of(parents.dam)]
  expect column(tab, 4)[2] == name_of(parents.sire) and column(tab, 5)[2] == name_of(parents.dam)
  expect column(tab, 6)[2] == "not yet"
}

test "ancestors can be followed all the way back to the farm" {
  tab = open_club(club_of(classic, [none]))
  tab.click("Stud book")
  for year in [1939, 1933, 1927] {
    tab.click(css("[aria-label=Great-grandparents] li:first-child button"))
    expect tab.is_visible("The show of {year}")
  }

  tab.click(css("[aria-label=Parents] li:last-child button"))
  expect tab.has_text(css(".lineage"), "is foundation stock")
    and tab.count(css(".pedigree li")) == 1
}

test "a show's results go by that year's standard, and the winners have the puppies" {
  amendments: List<Amendment?> = [none, :reword(:shorter_nose, :merry_tail)]
  tab = open_club(club_of([:shorter_nose], amendments))
  book = book_of([:shorter_nose], amendments)
  tab.click("Stud book")
  tab.type("Year of the show", "1947")
  expect tab.is_visible("Judged for “a merry tail”.")
  curls = book.generations[11].dogs.map(dog => dog.body.level(:curl)).sorted().reversed()
  expect column(tab, 3) == curls.map(curl => (F64(curl) / 10.0).to_fixed(1))

  tab.type("Year of the show", "1945")
  expect tab.is_visible("Judged for “a shorter nose”.")
  puppies = column(tab, 6).map(text => text.to_int() else panic("not a count"))
  expect puppies.sum() == 48 and puppies[0] > 0 and puppies[23] == 0
}

test "a name in the results opens that dog's pedigree" {
  tab = open_club(club_of(classic, [none]))
  tab.click("Stud book")
  last = column(tab, 2)[23]
  tab.click(css(".results button", text: last))
  expect tab.is_visible("The pedigree of {last}")
}

test "a pedigree counts its founders, and shades the dogs that it has twice" {
  tab = open_club(club_of(classic, [none]))
  book = book_of(classic, [none])
  founders = Set.of(pedigree(book, book.at(1).champion().id, 10)[10]).size
  tab.click("Stud book")
  expect tab.has_text(css(".lineage"), "descends from {founders} of the 24 foundation dogs")

  names = tab.texts(css(".pedigree .name"))
  repeated = names.filter(name => names.count(other => other == name) > 1)
  expect not repeated.is_empty() and tab.texts(css(".pedigree .repeated .name")) == repeated
}
