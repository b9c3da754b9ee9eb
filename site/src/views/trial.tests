import test_tabs { BrowserTab, becomes_true, css, wait }
import ../rules/helpers { book_of, classic, club_of }
import ../rules/phrases { Phrase }
import ../visits { is_inside, open_club }

with test_tabs

fn commentary(tab: BrowserTab) -> Text { tab.texts(css(".commentary")).join("") }

test "a founder climbs the stairs alone, and can do it again" {
  tab = open_club(club_of(classic, [none]))
  tab.click("1925")
  for _ in 0..2 {
    tab.click("Try the stairs")
    wait(2500ms)
    expect commentary(tab) == "Off we go." and tab.count(css(".apparition")) == 0
    wait(400ms)
    expect commentary(tab) == "Climbs all 6 stairs in 2.7 seconds."
  }
}

test "a founder comes home with the ball in its mouth" {
  tab = open_club(club_of(classic, [none]))
  tab.click("1925")
  tab.click("Play fetch")
  wait(1500ms)
  expect tab.count(css(".ball")) == 1 and tab.count(css(".contestant .ball")) == 0
  wait(2300ms)
  expect tab.count(css(".ball")) == 1 and tab.count(css(".contestant .ball")) == 1
  expect commentary(tab) == "Brings the ball back in 3.6 seconds."
}

test "a flat-faced dog gives up, with the reason on the page" {
  tab = open_club(club_of([:shorter_nose], [none, none]))
  first = book_of([:shorter_nose], [none]).at(0).champion()
  tab.set_frame_rate(10)
  tab.click("Play fetch")
  expect commentary(tab) == "The ghost is {name_of(first.id)}, champion of 1925."
  wait(1s)
  expect tab.texts(css(".contestant .remark")) == ["huff… huff…"]
  wait(10s)
  expect commentary(tab).starts_with("Gives up after")
  expect tab.texts(css(".contestant .remark")) == ["no more"]
  expect tab.has_text(css(".report"), "% of the skull")
}

test "another dog starts the course from the beginning, and a finding brings it back to stand" {
  tab = open_club(club_of(classic, [none]))
  tab.set_frame_rate(10)
  tab.click("Try the stairs")
  wait(10s)
  expect tab.count(css(".commentary.over")) == 1
  tab.click(css(".lineup li:nth-child(2) button"))
  expect commentary(tab).starts_with("The ghost is")
  tab.click(css(".report li:first-child button"))
  expect tab.count(css(".commentary")) == 0 and tab.count(css(".caliper")) == 2
}

test "the ghost runs its own race, and finishes while its descendant is stuck" {
  tab = open_club(club_of(classic, [none, none]))
  tab.set_frame_rate(10)
  tab.click("Try the stairs")
  wait(15s)
  expect commentary(tab).starts_with("Gives up after 3 of 6 stairs")
  expect tab.attribute(css(".apparition > g"), "transform")?.ends_with(" -900.0)") == true
  expect tab.attribute(css(".contestant > g"), "transform")?.ends_with(" -900.0)") == false
}

test "a tall dog's “no more” is inside the picture" {
  clauses: List<Phrase> = [
    :ready_to_spring, :sturdy_build, :merry_tail, :distinct_markings, :rich_color,
  ]
  tab = open_club(club_of(clauses, [none, none, none, none, none], seed: 7))
  tab.resize(1280, 900)
  tab.set_frame_rate(10)
  tab.click("Try the stairs")
  wait(6s)
  expect tab.texts(css("#in-the-ring")) == ["Mungo XVII"]
  expect commentary(tab).starts_with("Gives up after 5 of 6 stairs")
  expect tab.texts(css(".remark")) == ["no more"] and is_inside(tab, ".remark", ".stage")
}

test "a tall dog's “huff… huff…” is inside the picture" {
  width = each(390, 1280)
  tab = open_club(club_of([:shorter_nose, :long_stride], [none, none, none, none, none]))
  tab.resize(width, 900)
  tab.set_frame_rate(10)
  tab.click("Try the stairs")
  expect becomes_true(10s, () => tab.count(css(".remark")) == 1)
  expect tab.texts(css(".remark")) == ["huff… huff…"] and is_inside(tab, ".remark", ".stage")
}
