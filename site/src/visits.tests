// Steps that many page tests share.
import json { Json }
import test_tabs { BrowserTab, css, open_blank_tab, wait }
import ./rules/club { Club }
import ./rules/dogs { Entry }
import ./rules/saved { Saved }
import ./rules/standard { Amendment }

const storage_key = "breed-standard"

// What the page keeps, under the names that it has to go on reading. Unlike a Saved, this can hold
// choices that the page would refuse.
data Record is Json { club: Club?, proposal: Amendment?, outcross: Entry? }

pub fn record_of(club: Club?, proposal: Amendment? = none, outcross: Entry? = none) -> Text {
  json.encode(Record { club, proposal, outcross })
}

// Opens the page with this in the browser's storage.
pub fn open_record(record: Str) -> BrowserTab {
  tab = open_blank_tab()
  tab.store(:local, storage_key, record)
  tab.visit("/")
  tab
}

// Opens the page for a player who has already come this far.
pub fn open_club(club: Club) -> BrowserTab { open_record(record_of(club)) }

// Replaces the record, or with none removes it, as another tab would. A tab that's asleep doesn't
// hear of that.
pub fn save_elsewhere(tab: BrowserTab, record: Str?, is_heard: Bool = true) {
  tab.store(:local, storage_key, record, is_heard: is_heard)
}

// What's in the browser's storage, whatever this tab is showing.
pub fn recorded(tab: BrowserTab) -> Saved {
  text = tab.stored(:local, storage_key) else panic("nothing is saved")
  json.try_decode<Saved>(text) else panic("the record can't be read")
}

pub fn ride_to(tab: BrowserTab, year: Int) {
  tab.click("Ride up to {year}")
  wait(5s)
}

// Carries a motion with these words. With no `clause`, it's for the one that the committee opens
// at, which is the first.
pub fn carry(tab: BrowserTab, words: Str, clause: Str? = none) {
  tab.click(css(".onward button:first-child"))
  if clause is some(label) { tab.click(label) }
  tab.click(words)
  tab.click("Carry the motion")
}

pub fn start_over(tab: BrowserTab) {
  tab.click("New breed")
  tab.click("Start over")
}

// The standard of the floor that's being visited.
pub fn clauses(tab: BrowserTab) -> List<Text> { tab.texts(css(".scorecard .words")) }

pub fn current_year(tab: BrowserTab) -> Text {
  tab.texts(css(".floor-buttons [aria-current=true]")).join(" ")
}

// A tab reads a space that doesn't break as an ordinary one.
pub fn as_read(text: Str) -> Text { text.replace("\u{a0}", " ") }

// The whole of one element is within another, on the screen.
pub fn is_inside(tab: BrowserTab, part: Str, whole: Str) -> Bool {
  (inner, outer) = (tab.bounding_box(css(part)), tab.bounding_box(css(whole)))
  outer.x <= inner.x <= outer.x + outer.width - inner.width
    and outer.y <= inner.y <= outer.y + outer.height - inner.height
}
