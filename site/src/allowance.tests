// "Longer" and "shorter" are for the dog's size, so they can go against the tape.
import test_tabs { css }
import ./rules/anatomy { measure }
import ./rules/dogs { Dog }
import ./rules/helpers { book_for, classic, club_of }
import ./rules/names { name_of }
import ./rules/phrases { Phrase, mark }
import ./rules/studbook { Studbook }
import ./rules/traits { ordinary }
import ./visits { open_club }

with test_tabs

fn named(book: Studbook, name: Str) -> Dog {
  dogs = book.generations.flat_map(show => show.dogs)
  dogs.first_where(dog => name_of(dog.id) == name) else panic("no such dog")
}

test "the news of longer legs that measure less says that size is allowed for" {
  club = club_of([:long_stride, :lap_sized], [none, none, none])
  (tab, book) = (open_club(club), book_for(club))
  expect tab.texts(css(".news li")) == [
    "smaller size Rewarded by “a size to suit the lap”.",
    "bigger head Dragged along by the size.",
    "longer legs Rewarded by “a long, easy stride”.",
  ]
  philippa = named(book, "Philippa X").body
  expect measure(book.at(2).champion().body, :legs) == 329
  expect measure(philippa, :legs) == 255 and measure(philippa, :skull) == 92
  expect tab.has_text(css(".news"), "Size is allowed for")
}

test "a gallery with a much longer back that measures less says that size is allowed for" {
  club = club_of([:level_back, :lap_sized], [none, none, none])
  (tab, book) = (open_club(club), book_for(club))
  tab.click("Portrait gallery")
  expect tab.texts(css(".gallery > ol > li:last-child :is(figcaption, .exaggerations)"))
    == ["Hector X, 1985", "Much longer back, smaller size."]
  expect ["Bertie", "Hector X"].map(name => measure(named(book, name).body, :back)) == [509, 394]
  expect tab.has_text(css(".gallery"), "The exaggerations allow for size")
}

test "judges who place the shorter neck higher say that they allow for size" {
  club = club_of([:proud_carriage], [none, none])
  (tab, book) = (open_club(club), book_for(club))
  for (name, place, neck) in [("Philippa VII", "5th", 398), ("Nell VII", "16th", 418)] {
    tab.click(css(".lineup .name", text: name))
    expect tab.is_visible("{place} of 24 in 1965")
    expect measure(named(book, name).body, :neck) == neck
  }

  expect tab.is_visible("The judges allow for a dog's size.")
}

test "they don't say so of legs in proportion" {
  tab = open_club(club_of(classic, [none, none]))
  expect tab.is_visible(
    "The judges allow for a dog's size, but go by true lengths for “legs in proportion”."
  )
}

// Whether two dogs who differ only in size can get different marks.
fn does_size_tell(phrase: Phrase) -> Bool {
  [ordinary(), ordinary().changing(:muzzle, 100)].any(body => {
    mark(phrase, body.changing(:size, 0)) != mark(phrase, body.changing(:size, 1000))
  })
}

test "the standard makes an exception of just those clauses whose marks depend on size" {
  phrase = each(Phrase.all)
  other: Phrase = if phrase == :long_stride { :proud_carriage } else { :long_stride }
  tab = open_club(club_of([other], [none, :add(phrase)]))
  [line] = tab.texts(css(".scorecard p", showing: "allow for a dog's size")) else {
    panic("nothing is said about size")
  }

  expect line.contains(phrase.words) == does_size_tell(phrase) and not line.contains(other.words)

  // In 1945 the clause hadn't been written.
  tab.click("1945")
  expect tab.is_visible("The judges allow for a dog's size.")
}

test "the news and the gallery say so at every stop, whether the breed shrinks or grows" {
  tab = open_club(club_of([each(:lap_sized, :imposing), :long_stride], List.filled(5, none)))
  for year in [1945, 1965, 1985, 2005, 2025] {
    tab.click("{year}")
    tab.click("Show ring")
    expect tab.has_text(css(".news"), "Size is allowed for")
    tab.click("Portrait gallery")
    expect tab.has_text(css(".gallery"), "The exaggerations allow for size")
  }
}

test "a standard with both kinds of exception names each under its own" {
  clauses: List<Phrase> = [:lap_sized, :legs_in_proportion, :merry_tail]
  tab = open_club(club_of(clauses, [none, :add(:sound_gait), :add(:no_excess)]))
  expect tab.is_visible(
    "The judges allow for a dog's size, but go by true lengths for “legs in proportion” and “a sound "
      + "way of going”, and mark the size itself for “a size to suit the lap” and “nothing to excess”."
  )
}
