// Steps that many page tests share.
import json
import test_tabs { BrowserTab, css, open_blank_tab, wait }
import ./rules/club { Club }

// Opens the page for a player who has already come this far.
pub fn open_club(club: Club) -> BrowserTab {
  tab = open_blank_tab()
  tab.store(:local, "breed-standard", json.fill(`{"club": ?}`, club))
  tab.visit("/")
  tab
}

pub fn ride_to(tab: BrowserTab, year: Int) {
  tab.click("Ride up to {year}")
  wait(5s)
}

pub fn current_year(tab: BrowserTab) -> Text {
  tab.texts(css(".floor-buttons [aria-current=true]")).join(" ")
}
