// Dogs that are hung together are there to be compared, so a millimeter of each has to take up as
// much of the screen.
import test_tabs { BrowserTab, css }
import ./rules/helpers { classic, club_of, rescued, shunned }
import ./visits { open_club, room_of }

with test_tabs

fn children(parent: Str, count: Int) -> List<Text> {
  List.filled_by(count, i => "{parent} > :nth-child({i + 1})")
}

// Each of `frames` holds one dog.
fn expect_one_scale(tab: BrowserTab, frames: [Text]) {
  rooms = frames.map(frame => room_of(tab, frame))
  pictures = css(frames.map(frame => "{frame} .likeness").join(", "))
  for window in [320, 390, 600, 660, 699, 700, 768, 900, 901, 999, 1000, 1199, 1200, 1280, 1600] {
    tab.resize(window, 900)
    boxes = tab.bounding_boxes(pictures)
    pixels_a_meter = List.filled_by(frames.size, i => 1000.0 * boxes[i].width / rooms[i])
    expect pixels_a_meter.all(it => it.is_near(pixels_a_meter[0], 0.1))
    expect not tab.overflows_horizontally(css("html"))
  }
}

test "a finale of two, three or four is at one scale, in a window of any width" {
  set_time_limit(120s)
  (club, count) = each(
    (club_of(classic, [none, none, none, none, none]), 2),
    (club_of([:lap_sized], [none, :add(:merry_tail), none, none, none]), 3),
    (shunned(sire: 2), 3),
    (rescued(), 4),
  )
  tab = open_club(club)
  tab.click("Portrait gallery")
  expect tab.count(css(".finale .painting")) == count
  expect_one_scale(tab, children(".exhibits", count))
}

test "so are the decades' champions, the lineup, and the farm's males beside the champion" {
  set_time_limit(120s)
  (button, frames) = each(
    ("Portrait gallery", children(".gallery > ol", 7)),
    ("Show ring", children(".lineup", 24)),
    ("Outcross", [".candidate.champion"] + children(".farm-males", 4)),
  )
  tab = open_club(club_of([:imposing], [none, none, none]))
  tab.click(button)
  expect_one_scale(tab, frames)
}
