import test_tabs { BrowserTab, css }
import ../rules/helpers { book_of, classic, club_of }
import ../rules/anatomy { measure }
import ../rules/health { examine }
import ../visits { as_read, open_club }

fn report_on(tab: BrowserTab, name: Str) -> List<Text> {
  tab.click(css(".lineup .name", text: name))
  tab.texts(css(".report .cause"))
}

test "a cause gives both lengths, their proportion and the limit" {
  expect cause(Trouble { ailment: :flat_face, part: 29, whole: 170, percent: 17 })
    == "The muzzle (2.9\u{a0}cm) is 17% of the skull (17.0\u{a0}cm). Sound is at least 40%."
  expect cause(Trouble { ailment: :long_spine, part: 822, whole: 105, percent: 782 })
    == "The back (82.2\u{a0}cm) is 7.8\u{a0}times the leg (10.5\u{a0}cm). Sound is at most 3.2\u{a0}times."
}

test "a sound dog has no findings and no calipers" with test_tabs {
  tab = open_club(club_of(classic, [none]))
  tab.click("1925")
  expect tab.is_visible("The vet finds no trouble with breathing or walking.")
  expect tab.count(css(".finding")) == 0 and tab.count(css(".caliper")) == 0
}

test "each trouble is listed with the dog's own lengths, and can be measured on it" with test_tabs {
  tab = open_club(club_of(classic, [none, none]))
  body = book_of(classic, [none, none]).at(2).champion().body
  (muzzle, skull) = (measure(body, :muzzle), measure(body, :skull))
  (back, legs) = (measure(body, :back), measure(body, :legs))
  expect tab.texts(css(".report strong")) == [
    "Breathing: Snores while awake",
    "Walking: An aching, sagging spine",
    "Walking: Too much dog for the legs",
    "Walking: Each stair is a cliff",
  ]
  expect tab.texts(css(".report .cause"))[..2]
    == [
      cause(Trouble {
        ailment: :flat_face,
        part: muzzle,
        whole: skull,
        percent: muzzle * 100 / skull,
      }),
      cause(Trouble { ailment: :long_spine, part: back, whole: legs, percent: back * 100 / legs }),
    ].map(as_read)
  expect tab.texts(css(".caliper text"))
    == ["skull {centimeters(skull)}", "muzzle {centimeters(muzzle)}"].map(as_read)
  tab.click(css(".report li:nth-child(2) button"))
  expect tab.texts(css(".caliper text"))
    == ["leg {centimeters(legs)}", "back {centimeters(back)}"].map(as_read)
}

test "a caliper is drawn as long as its label says" with test_tabs {
  tab = open_club(club_of([:lap_sized], [none, none]))
  body = book_of([:lap_sized], [none, none]).at(2).champion().body
  tab.click(css(".report li:last-child button"))
  expect tab.texts(css(".caliper text"))[0] == "stair 15.0 cm"

  // Both calipers stand on the floor, so the top of each is the end of its first line.
  for (side, length) in [("left", 150), ("right", measure(body, :legs))] {
    path = tab.attribute(css(".caliper.label-{side} .halo"), "d") else panic("no caliper")
    expect path.split('M').list()[1].ends_with(" -{length}.0")
  }
}

test "the report is about whichever dog is in the ring" with test_tabs {
  tab = open_club(club_of(classic, [none]))
  reports = book_of(classic, [none]).at(1).ranking().map(dog => examine(dog.body).map(cause))
  expect reports.any(it => it.is_empty()) and reports.any(it => it.size > 1)
  for i, causes in reports {
    tab.click(css(".lineup li:nth-child({i + 1}) button"))
    expect tab.texts(css(".report .cause")) == causes.map(as_read)
    expect tab.count(css(".all-clear")) == Int(causes.is_empty())
  }
}

test "a long back is so many times the leg, in the ring and beside the farm dogs" with test_tabs {
  tab = open_club(club_of(classic, [none, none, none]))
  report = report_on(tab, "Dudley X")
  expect report.has(
    "The back (89.8 cm) is 16.6 times the leg (5.4 cm). Sound is at most 3.2 times."
  )
  expect report.any(it => it.starts_with("The skin fold") and it.contains("is 143% of the muzzle"))
  tab.click("Outcross")
  expect tab.texts(css(".champion .cause")) == report
}

test "multiples begin at 150%, and a limit below that stays a percentage" with test_tabs {
  tab = open_club(club_of([:long_stride], [none, none]))
  expect report_on(tab, "Fergus VII")
    .has("The leg (57.7 cm) is 1.5 times the back (38.4 cm). Sound is at most 90%.")
  expect report_on(tab, "Sorrel VII").any(it => it.contains("is 149% of the back"))
}

test "the neck's limit is a multiple too" with test_tabs {
  tab = open_club(club_of([:proud_carriage], [none, none]))
  expect report_on(tab, "Myrtle VII")
    .has("The neck (41.7 cm) is 2.5 times the chest depth (16.7 cm). Sound is at most 1.5 times.")
}

test "a back that's only just too long isn't said to be as long as a sound one" with test_tabs {
  tab = open_club(club_of(classic, [none]))
  expect report_on(tab, "Gertie IV")
    .has("The back (62.4 cm) is 3.22 times the leg (19.4 cm). Sound is at most 3.2 times.")
}

// Unlike `texts`, `screen` keeps the spaces that don't break.
test "on a phone, no line can end between a number and its cm or its times" with test_tabs {
  tab = open_club(club_of(classic, [none, none]))
  tab.resize(390, 800)
  expect report_on(tab, "Hazel VII").any(it => it.contains("is 7.4 times the leg"))
  screen = tab.screen()
  expect screen.contains("(72.9\u{a0}cm) is 7.4\u{a0}times the leg (9.8\u{a0}cm)")
  expect not screen.contains(" cm") and not screen.contains(" times the leg")
  expect screen.contains("at most 3.2\u{a0}times.")
}
