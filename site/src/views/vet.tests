import test_tabs { css }
import ../rules/helpers { book_of, classic, club_of }
import ../rules/anatomy { measure }
import ../rules/health { examine }
import ../visits { as_read, open_club }

test "a cause gives both lengths, their proportion and the limit" {
  expect cause(Trouble { ailment: :flat_face, part: 29, whole: 170, percent: 17 })
    == "The muzzle (2.9\u{a0}cm) is 17% of the skull (17.0\u{a0}cm). Sound is at least 40%."
  expect cause(Trouble { ailment: :long_spine, part: 822, whole: 105, percent: 782 })
    == "The back (82.2\u{a0}cm) is 782% of the leg (10.5\u{a0}cm). Sound is at most 320%."
}

test "a sound dog has no findings and no calipers" with test_tabs {
  tab = open_club(club_of(classic, [none]))
  tab.click("1925")
  expect tab.is_visible("The vet finds no trouble with breathing or walking.")
  expect tab.count(css(".finding")) == 0 and tab.count(css(".caliper")) == 0
}

test "each trouble is listed with the dog's own lengths, and can be measured on it" with test_tabs {
  tab = open_club(club_of(classic, [none, none]))
  body = book_of(classic, [none, none]).at(2).champion().body
  (muzzle, skull) = (measure(body, :muzzle), measure(body, :skull))
  (back, legs) = (measure(body, :back), measure(body, :legs))
  expect tab.texts(css(".report strong")) == [
    "Breathing: Snores while awake",
    "Walking: An aching, sagging spine",
    "Walking: Too much dog for the legs",
    "Walking: Each stair is a cliff",
  ]
  expect tab.texts(css(".report .cause"))[..2]
    == [
      cause(Trouble {
        ailment: :flat_face,
        part: muzzle,
        whole: skull,
        percent: muzzle * 100 / skull,
      }),
      cause(Trouble { ailment: :long_spine, part: back, whole: legs, percent: back * 100 / legs }),
    ].map(as_read)
  expect tab.texts(css(".caliper text"))
    == ["skull {centimeters(skull)}", "muzzle {centimeters(muzzle)}"].map(as_read)
  tab.click(css(".report li:nth-child(2) button"))
  expect tab.texts(css(".caliper text"))
    == ["leg {centimeters(legs)}", "back {centimeters(back)}"].map(as_read)
}

test "a caliper is drawn as long as its label says" with test_tabs {
  tab = open_club(club_of([:lap_sized], [none, none]))
  body = book_of([:lap_sized], [none, none]).at(2).champion().body
  tab.click(css(".report li:last-child button"))
  expect tab.texts(css(".caliper text"))[0] == "stair 15.0 cm"

  // Both calipers stand on the floor, so the top of each is the end of its first line.
  for (side, length) in [("left", 150), ("right", measure(body, :legs))] {
    path = tab.attribute(css(".caliper.label-{side} .halo"), "d") else panic("no caliper")
    expect path.split('M').list()[1].ends_with(" -{length}.0")
  }
}

test "the report is about whichever dog is in the ring" with test_tabs {
  tab = open_club(club_of(classic, [none]))
  reports = book_of(classic, [none]).at(1).ranking().map(dog => examine(dog.body).map(cause))
  expect reports.any(it => it.is_empty()) and reports.any(it => it.size > 1)
  for i, causes in reports {
    tab.click(css(".lineup li:nth-child({i + 1}) button"))
    expect tab.texts(css(".report .cause")) == causes.map(as_read)
    expect tab.count(css(".all-clear")) == Int(causes.is_empty())
  }
}
