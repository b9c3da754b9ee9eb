import test_tabs { css }
import ../art/skeleton { Skeleton }
import ../art/torso { trunk }
import ../rules/helpers { book_for, book_of, classic, club_of, outcrossed, welcomed }
import ../rules/phrases { Phrase }
import ../visits { open_club }

with test_tabs

test "the lineup has all 24 dogs, from the shortest nose to the longest" {
  tab = open_club(club_of([:shorter_nose], [none]))
  by_nose = book_of([:shorter_nose], [none]).at(1).dogs.sorted_by(dog => dog.body.level(:muzzle))
  expect tab.texts(css(".lineup .name")) == by_nose.map(dog => name_of(dog.id))
  expect tab.texts(css(".ring h2")) == [name_of(by_nose[0].id)]
  expect tab.is_visible("Champion of 1945")
}

test "the scorecard marks whichever dog is in the ring" {
  clauses: List<Phrase> = [:shorter_nose, :merry_tail]
  tab = open_club(club_of(clauses, [none]))
  last = book_of(clauses, [none]).at(1).ranking()[23]
  tab.click(css(".lineup li:last-child button"))
  (nose, tail) = (F64(1000 - last.body.level(:muzzle)) / 10.0, F64(last.body.level(:curl)) / 10.0)

  // The last two dogs both have 128.7, so they share a place.
  expect tab.is_visible("23rd of 24 in 1945")
  expect tab.texts(css(".scorecard .marks")) == [nose.to_fixed(1), tail.to_fixed(1)]
  expect tab.texts(css(".total strong")) == ["{(nose + tail).to_fixed(1)} of 200"]
}

test "an earlier floor shows the standard of its own year" {
  tab = open_club(club_of(classic, [none, :strike(:level_back)]))
  expect tab.texts(css(".scorecard .words")) == ["a shorter nose", "legs in proportion"]
  tab.click("1945")
  expect tab.texts(css(".scorecard .words"))
    == ["a shorter nose", "a level back", "legs in proportion"]
  expect tab.is_visible("The standard of 1945") and tab.is_visible("Champion of 1945")
}

test "a dog's place is one more than the number with shorter noses" {
  tab = open_club(club_of([:shorter_nose], [none]))
  noses = book_of([:shorter_nose], [none]).at(1).dogs.map(dog => dog.body.level(:muzzle)).sorted()
  expect tab.texts(css(".lineup .place"))
    == noses.map(nose => "{1 + noses.count(other => other < nose)}")
}

test "the dog that's drawn in the ring is the one that was chosen" {
  tab = open_club(club_of(classic, [none]))
  tab.click(css(".lineup li:nth-child(7) button"))
  dog = book_of(classic, [none]).at(1).ranking()[6]
  expect tab.attribute(css(".stage clipPath path"), "d") == trunk(Skeleton(dog.body))
}

test "just the dog, the course and the finding that are on show are marked as pressed" {
  tab = open_club(club_of(classic, [none, none]))
  pressed = css(".ring [aria-pressed=true] :is(.name, strong), .segmented [aria-pressed=true]")
  name = name_of(book_of(classic, [none, none]).at(2).ranking()[1].id)
  tab.click(css(".lineup li:nth-child(2) button"))
  tab.click("Play fetch")
  expect tab.texts(pressed) == [name, "Play fetch"]
  tab.click(css(".report li:nth-child(2) button"))
  expect tab.texts(pressed) == [name, "Stand", tab.texts(css(".report strong"))[1]]
}

test "the ring gives the farm blood of any dog that has some, and of no other" {
  tab = open_club(welcomed())
  expect tab.texts(css(".ring hgroup .farm-blood")) == ["50% farm blood"]
  expect tab.texts(css(".lineup .farm-blood")) == List.filled(24, "50% farm blood")
  tab.click("1985")
  expect tab.count(css(".farm-blood")) == 0
}

test "each dog in the ring has its own share of farm blood" {
  club =
    outcrossed(club_of([:merry_tail], [none, :reword(:merry_tail, :rich_color)], seed: 3), 1945)
  tab = open_club(club)
  shares = book_for(club).at(2).ranking().map(dog => F64(dog.farm_lines) / F64(1 << 20))
  expected = shares.map(share => "{(100.0 * share + 0.5).floor().to_fixed(0)}% farm blood")
  expect Set.of(expected).size > 1 and tab.texts(css(".lineup .farm-blood")) == expected
  tab.click(css(".lineup li:last-child button"))
  expect tab.texts(css(".ring hgroup .farm-blood")) == [expected[23]]
}
