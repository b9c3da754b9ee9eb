// Steps that many page tests share.
import json
import test_tabs { BrowserTab, css, open_blank_tab, wait }
import ./rules/club { Club }
import ./rules/saved { Saved }

// Opens the page for a player who has already come this far.
pub fn open_club(club: Club) -> BrowserTab {
  tab = open_blank_tab()
  tab.store(:local, "breed-standard", json.fill(`{"club": ?}`, club))
  tab.visit("/")
  tab
}

// What's in the browser's storage, whatever this tab is showing.
pub fn recorded(tab: BrowserTab) -> Saved {
  text = tab.stored(:local, "breed-standard") else panic("nothing is saved")
  json.try_decode<Saved>(text) else panic("the record can't be read")
}

pub fn ride_to(tab: BrowserTab, year: Int) {
  tab.click("Ride up to {year}")
  wait(5s)
}

pub fn current_year(tab: BrowserTab) -> Text {
  tab.texts(css(".floor-buttons [aria-current=true]")).join(" ")
}

// A tab reads a space that doesn't break as an ordinary one.
pub fn as_read(text: Str) -> Text { text.replace("\u{a0}", " ") }

// How many millimeters wide the likeness inside an element is.
pub fn room_of(tab: BrowserTab, selector: Str) -> F64 {
  frame = tab.attribute(css("{selector} .likeness"), "viewBox") else panic("no frame")
  frame.words().list()[2].to_float() else panic("no width")
}
