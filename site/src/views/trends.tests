import test_tabs { BrowserTab, css }
import ../rules/club { Club }
import ../rules/health { proportion }
import ../rules/helpers { book_of, classic, club_of, in_time, outcrossed, rescued }
import ../visits { is_inside, open_club }

with test_tabs

fn open_gallery(club: Club) -> BrowserTab {
  tab = open_club(club)
  tab.click("Portrait gallery")
  tab
}

fn key_to_charts(tab: BrowserTab) -> Text { tab.texts(css(".gallery > p"))[1] }

test "a chart's line is in the shade for just the champions that had the trouble" {
  tab = open_gallery(club_of(classic, in_time))
  percents =
    book_of(classic, in_time).generations.map(it => proportion(it.champion().body, :flat_face))
  expect tab.texts(css(".trend figcaption span"))[0]
    == "The muzzle was {percents[0]}% of the skull in 1925, and {percents[50]}% in 2025."

  shade = tab.attribute(css(".trend:first-child .unsound"), "y")?.to_float() else panic("no shade")
  line = tab.attribute(css(".trend:first-child .course"), "d") else panic("no line")
  depths = line.split('L').list().map(at => at.cut(' ').1?.to_float() else panic("no point"))
  expect depths.map(y => y > shade + 0.1) == percents.map(percent => percent < 40)

  // The amendments of 1965 and 1985 are two fifths and three fifths of the way along.
  expect tab.count(css(".trend:first-child .amended")) == 2
  expect tab.attribute(css(".trend:first-child .unsound + .amended"), "d")?.starts_with("M96")
    == true
}

test "a caption reads on from a percentage or a multiple, to either" {
  tab = open_gallery(club_of(classic, [none, none, none, none, none]))
  captions = tab.texts(css(".trend figcaption span"))
  expect captions.has("The back was 2.2 times the leg in 1925, and 17.6 times in 2025.")
  expect captions.has(
    "The skin fold was 6% of the muzzle in 1925, and 3.4 times the muzzle in 2025."
  )
  expect captions.has("The leg was 1.7 times the stair in 1925, and 22% of the stair in 2025.")
  expect tab.texts(css(".trend .limit")) == ["40%", "50%", "3.2×", "70%", "100%"]
}

test "a breed with no outcross has none marked or mentioned" {
  tab = open_gallery(club_of(classic, [none, none, none, none, none]))
  expect tab.count(css(".trend")) == 5 and tab.count(css(".outcrossed")) == 0
  expect key_to_charts(tab).ends_with("and a dashed line is an amendment.")
}

test "the outcross is marked and explained from the stop after it, as an amendment is" {
  tab = open_gallery(rescued())
  tab.click("2005")
  expect key_to_charts(tab).ends_with("an amendment. The triangle marks the outcross of 1985.")

  // 1985 is three quarters of the way to 2005.
  expect tab.attribute(css(".trend:first-child .outcrossed"), "d")?.starts_with("M180") == true
  tab.click("1985")
  expect tab.count(css(".trend")) == 5 and tab.count(css(".outcrossed, .amended")) == 0
  expect key_to_charts(tab).ends_with("and a dashed line is an amendment.")
}

test "both marks of one year can be seen on every chart, and so can the whole of its limit" {
  set_time_limit(120s)
  tab = open_gallery(rescued())
  tab.resize(each(320, 1280), 900)
  expect tab.texts(css(".trend .limit")) == ["40%", "50%", "3.2×", "70%", "100%"]
  for i in 1..=5 {
    chart = ".trend:nth-child({i})"
    (axis, triangle) =
      (tab.bounding_box(css("{chart} .axis")), tab.bounding_box(css("{chart} .outcrossed")))
    dashes = tab.bounding_boxes(css("{chart} .amended"))
    years = (dashes + [triangle]).map(
      mark => (1925.0 + 100.0 * (mark.x + mark.width / 2.0 - axis.x) / axis.width).round()
    )
    expect years == [1985.0, 2005.0, 1985.0]
    expect triangle.y >= dashes[0].y + dashes[0].height and triangle.width >= 10.0
    expect is_inside(tab, "{chart} .outcrossed", "{chart} svg")
    expect is_inside(tab, "{chart} .limit", "{chart} svg")
  }
}

test "the first and the last outcross that there can be are clear of the years on the axis" {
  set_time_limit(120s)
  year = each(1945, 2005)
  tab = open_gallery(outcrossed(club_of(classic, [none, none, none, none, none]), year))
  expect key_to_charts(tab).ends_with("the outcross of {year}.")
  triangle = tab.bounding_box(css(".trend:first-child .outcrossed"))
  expect not tab.bounding_boxes(css(".trend:first-child text")).any(it => it.overlaps(triangle))
}
