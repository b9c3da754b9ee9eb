import test_tabs { BrowserTab, css, open_tab, wait }
import ../rules/decisions { Decisions }
import ../rules/helpers { book_for, classic, club_of, outcrossed, shunned }
import ../visits {
  as_read, carry, current_year, open_club, record_of, recorded, ride_to, save_elsewhere,
}
import ./vet { cause }

with test_tabs

fn offered(tab: BrowserTab) -> List<Text> { tab.texts(css(".farm-males h3")) }

fn pending(tab: BrowserTab) -> List<Text> { tab.texts(css(".rider.outcross .wording")) }

fn choose(tab: BrowserTab, name: Str) {
  tab.click(css("#outcross"))
  tab.click("Choose {name}")
}

// What each of the four looks like, and what the vet says of him.
fn appearances(tab: BrowserTab) -> List<Text?> {
  List.filled_by(4, i => tab.attribute(css(".farm-males > :nth-child({i + 1}) clipPath path"), "d"))
    + tab.texts(css(".farm-males :is(h3, .report)")).map(text => some(text))
}

test "the same four are offered whatever the club has written, and are marked by the coming standard" {
  tab = open_club(club_of(classic, [none, none, none]))
  tab.click("Outcross")
  expect offered(tab) == ["Laddie IX", "Shep X", "Moss X", "Tweed X"]
  expect tab.texts(css(".champion :is(h3, .points)")) == ["Dudley X", "287.1 of 300 marks"]
  four = appearances(tab)
  tab.click("Cancel")
  expect pending(tab) == []

  carry(tab, "room to breathe")
  tab.click("Outcross")
  expect appearances(tab) == four
  expect tab.texts(css(".champion :is(h3, .points)")) == ["Dudley X", "229.8 of 300 marks"]
  expect tab.texts(css(".rival")) == List.filled(4, "Dudley X has 229.8.")
  expect tab.texts(css(".champion dt")) == ["room to breathe", "a level back", "legs in proportion"]

  merry = open_club(club_of([:merry_tail], [none, none, none]))
  merry.click("Outcross")
  expect appearances(merry) == four
}

test "each of the five dogs has its own marks and its own report" {
  club = club_of([:merry_tail, :shorter_nose], [none, none, none, none], seed: 2)
  tab = open_club(club)
  dogs = [book_for(club).at(4).champion()] + Farm(2).males(40)
  tab.click("Outcross")
  expect dogs.map(dog => examine(dog.body).is_empty()) == [false, true, true, true, true]
  for dog in dogs {
    card = ".candidate[aria-label='{name_of(dog.id)}']"
    (tail, nose) = (F64(dog.body.level(:curl)) / 10.0, F64(1000 - dog.body.level(:muzzle)) / 10.0)
    expect tab.texts(css("{card} dd")) == [tail.to_fixed(1), nose.to_fixed(1)]
    expect tab.texts(css("{card} .points")) == ["{(tail + nose).to_fixed(1)} of 200 marks"]
    expect tab.texts(css("{card} .cause")) == examine(dog.body).map(cause).map(as_read)
    expect tab.count(css("{card} .all-clear")) == Int(dog.id.is_farm_dog())
  }
}

test "the dog who was chosen last is the sire, and later stops say when and offer no other" {
  tab = open_club(club_of(classic, [none, none, none]))
  choose(tab, "Shep X")
  choose(tab, "Moss X")
  tab.click("Change the sire")
  expect tab.texts(css(".chosen button")) == ["Keep Moss X"]
  tab.press("escape")
  for year in [2005, 2025] {
    ride_to(tab, year)
    expect tab.is_visible("The club's one outcross was used in 1985.")
    expect tab.count(css("#outcross, .rider")) == 0
  }

  expect recorded(tab).club == shunned(sire: 4)
  tab.click("1985")
  expect pending(tab) == ["Outcross to Moss X, a farm dog."]
  expect tab.texts(css(".ring h2, .total strong")) == ["Dudley X", "287.1 of 300"]
  expect tab.count(css("#outcross, .rider button, .outcross-used")) == 0
  tab.click("1965")
  expect tab.count(css("#outcross, .rider, .outcross-used")) == 0
}

test "an outcross is offered at each stop from 1945 to 2005, and not on a floor that's revisited" {
  rides = each(1..=5)
  tab = open_club(club_of(classic, List.filled(rides, none)))
  expect tab.count(css("#outcross")) == Int(rides < 5)
  tab.click("{1905 + 20 * rides}")
  expect tab.count(css("#outcross")) == 0
}

test "a chosen dog outlasts a reload and an amendment, and withdrawing him saves the outcross" {
  tab = open_club(club_of(classic, [none, none]))
  choose(tab, "Shep VII")
  tab.reload()
  expect pending(tab) == ["Outcross to Shep VII, a farm dog."]
    and pending(open_tab("/")) == pending(tab)
  carry(tab, "room to breathe")
  expect tab.count(css(".rider")) == 2
  tab.click("Withdraw")
  expect tab.texts(css(".rider .wording")) == ["Outcross to Shep VII, a farm dog."]
  tab.click("Withdraw Shep VII")
  ride_to(tab, 1985)
  expect tab.texts(css(".ring h2, .total strong")) == ["Dudley X", "287.1 of 300"]
  expect tab.is_visible("Outcross") and recorded(tab).club == club_of(classic, [none, none, none])
}

test "a tab that hasn't heard of a ride can't choose a farm dog for the next stop" {
  tab = open_club(club_of(classic, [none, none]))
  rode_on = record_of(club_of(classic, [none, none, none]))
  save_elsewhere(tab, rode_on, is_heard: false)
  choose(tab, "Shep VII")
  expect tab.has_text(
    css(".toasts"),
    "Your breed has changed in another tab, so no farm dog was chosen.",
  )
  expect current_year(tab) == "1985"
    and pending(tab) == []
    and recorded(tab).farm_sire_entry is none
}

test "the farm dogs go home if another tab rides on" {
  tab = open_club(club_of(classic, [none, none]))
  tab.click("Outcross")
  ride_to(open_tab("/"), 1985)
  expect tab.count(css(".farmyard")) == 0 and current_year(tab) == "1985"
}

test "a ride takes the farm dog that its own tab showed" {
  club = club_of(classic, [none, none])
  (tab, other) = (open_club(club), open_tab("/"))
  choose(tab, "Shep VII")
  tab.click("Ride up to 1985")
  wait(200ms)
  choose(other, "Moss VII")
  wait(5s)
  expect recorded(tab).club == outcrossed(club.after_ride(Decisions {}), 1965, sire: 4)
  expect pending(tab) == [] and pending(other) == []
}

test "a saved choice of a dog who isn't on offer is ignored" {
  club = club_of(classic, [none, none])
  (saved, entry) = each((club, 1), (club, 8), (outcrossed(club, 1945), 0))
  tab = open_tab("/")
  save_elsewhere(tab, record_of(saved, outcross: Entry(entry)))
  expect current_year(tab) == "1965" and pending(tab) == []
  ride_to(tab, 1985)
  expect recorded(tab).club == saved.after_ride(Decisions {})
}

test "a farm dog can be seen, chosen and withdrawn by keyboard, in any window" {
  set_time_limit(120s)
  (width, height) = each((1280, 600), (768, 900), (360, 640), (320, 480))
  tab = open_club(club_of([:ready_to_spring, :framing_ears, :shorter_nose], [none, none, none]))
  tab.resize(width, height)
  tab.press_in("Amend a clause", "tab")
  tab.press("enter")
  tab.press("tab")
  expect tab.is_focused("Cancel")
  for name in offered(tab) {
    tab.press("tab")
    (button, heading) = (tab.bounding_box(css(":focus")), tab.bounding_box(css("h3", text: name)))
    expect tab.is_focused("Choose {name}")
    expect heading.y >= 0.0 and button.y + button.height <= F64(height)
  }

  expect not tab.overflows_horizontally(
    css("html, .farmyard, .candidate, .candidate :is(div, button)")
  )
  tab.press("enter")
  expect pending(tab) == ["Outcross to Tweed X, a farm dog."] and tab.is_focused("Change the sire")
  expect not tab.overflows_horizontally(css("html, .scorecard, .rider, .onward button"))
  tab.press("shift+tab")
  tab.press("shift+tab")
  tab.press("enter")
  expect pending(tab) == [] and tab.is_focused("Outcross")
}
