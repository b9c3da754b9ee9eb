import test_tabs { css }
import ../rules/helpers { book_of, club_of }
import ../visits { open_club }

with test_tabs

test "the news says what was asked for, and what came with it" {
  tab = open_club(club_of([:shorter_nose], [none]))
  book = book_of([:shorter_nose], [none])
  expect tab.texts(css(".news h2")) == ["Since 1925"]
  expect tab.texts(css(".news .rewarded strong")) == ["shorter nose"]
  expect tab.texts(css(".news .rewarded .hint")) == ["Rewarded by “a shorter nose”."]
  expect tab.texts(css(".news .dragged strong")).has("bigger eyes")
  expect tab.texts(css(".news .dragged .hint")).all(it => it == "Dragged along by the nose.")

  (from, to) = (typical(book.at(0)).level(:muzzle), typical(book.at(1)).level(:muzzle))
  expect tab.attribute(css(".news .rewarded .travel"), "d") == "M{from} 0H{to}"
  tab.click("1925")
  expect tab.count(css(".news")) == 0
}

test "the news goes by the standard as it was amended" {
  tab = open_club(club_of([:shorter_nose], [none, :reword(:shorter_nose, :noble_muzzle)]))
  expect tab.texts(css(".news h2")) == ["Since 1945"]
  expect tab.texts(css(".news .rewarded strong")) == ["longer nose"]
}
