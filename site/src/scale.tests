// Dogs that are hung together are there to be compared, so a millimeter of each has to take up as
// much of the screen. Their scale is the one that the largest of them just fits.
import test_tabs { BrowserTab, css }
import ./art/figure { room_for }
import ./rules/dogs { Dog }
import ./rules/farm { Farm }
import ./rules/helpers {
  book_for, classic, club_of, in_time, outcrossed, rescued, shunned, too_late,
}
import ./visits { open_club }

with test_tabs

// These are closest together near the widths at which the layout changes.
const windows = [
  320, 390, 600, 620, 660, 699, 700, 768, 900, 901, 999, 1000, 1199, 1200, 1280, 1400, 1600,
]

fn children(parent: Str, count: Int) -> List<Text> {
  List.filled_by(count, i => "{parent} > :nth-child({i + 1})")
}

// How many millimeters wide the likeness inside an element is.
fn room_of(tab: BrowserTab, selector: Str) -> F64 {
  frame = tab.attribute(css("{selector} .likeness"), "viewBox") else panic("no frame")
  frame.words().list()[2].to_float() else panic("no width")
}

// Each of `frames` holds one of the dogs.
fn expect_one_scale(tab: BrowserTab, frames: [Text], dogs: [Dog]) {
  largest = dogs.map(room_for).max() else panic("no dogs")
  rooms = frames.map(frame => room_of(tab, frame))
  expect rooms.all(room => room.is_near(largest, 0.1))

  pictures = css(frames.map(frame => "{frame} .likeness").join(", "))
  for window in windows {
    tab.resize(window, 900)
    boxes = tab.bounding_boxes(pictures)
    pixels_a_meter = List.filled_by(frames.size, i => 1000.0 * boxes[i].width / rooms[i])
    expect pixels_a_meter.all(it => it.is_near(pixels_a_meter[0], 0.1))
    expect not tab.overflows_horizontally(css("html"))
  }
}

test "a finale of two, three or four is at one scale, on canvases of one width" {
  set_time_limit(120s)
  (club, count) = each(
    (club_of(classic, [none, none, none, none, none]), 2),
    (club_of(classic, in_time), 3),
    (club_of([:lap_sized], [none, :add(:merry_tail), none, none, none]), 3),
    (shunned(sire: 2), 3),
    (outcrossed(club_of(classic, too_late), 1985), 4),
    (rescued(), 4),
  )
  last_champions =
    [club, club.unamended(), club.uncrossed()].map(it => book_for(it).at(5).champion())
  tab = open_club(club)
  tab.click("Portrait gallery")
  expect tab.count(css(".finale .painting")) == count
  expect_one_scale(
    tab,
    children(".exhibits", count),
    [book_for(club).at(0).champion()] + last_champions,
  )
  for window in windows {
    tab.resize(window, 900)
    canvases = tab.bounding_boxes(css(".exhibits .canvas"))
    expect canvases.all(it => it.width.is_near(canvases[0].width, 0.5))
  }
}

test "the decades' champions are at one scale" {
  set_time_limit(120s)
  club = club_of([:imposing], List.filled(each(2, 3), none))
  sitters = book_for(club).generations.filter(show => show.number % 5 == 0).map(it => it.champion())
  tab = open_club(club)
  tab.click("Portrait gallery")
  expect_one_scale(tab, children(".gallery > ol", sitters.size), sitters)
}

test "the lineup is at one scale" {
  set_time_limit(120s)
  floor = each(1, 3)
  club = club_of([:imposing], List.filled(floor, none))
  expect_one_scale(open_club(club), children(".lineup", 24), book_for(club).at(floor).dogs)
}

test "the farm's males and the champion beside them are at one scale" {
  set_time_limit(120s)
  club = each(
    club_of([:imposing], [none, none, none]),
    club_of([:merry_tail, :shorter_nose], [none, none, none, none], seed: 2),
  )
  show = book_for(club).generations[10 * club.rides.size]
  tab = open_club(club)
  tab.click("Outcross")
  expect_one_scale(
    tab,
    [".candidate.champion"] + children(".farm-males", 4),
    [show.champion()] + Farm(club.seed).males(show.number),
  )
}
