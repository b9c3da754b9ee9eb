import test_tabs { BrowserTab, css }
import ../rules/club { Club }
import ../rules/helpers { classic, club_of }
import ../visits { open_club }

with test_tabs

fn open_gallery(club: Club) -> BrowserTab {
  tab = open_club(club)
  tab.click("Portrait gallery")
  tab
}

test "a caption reads on from a percentage or a multiple, to either" {
  tab = open_gallery(club_of(classic, [none, none, none, none, none]))
  captions = tab.texts(css(".trend figcaption span"))
  expect captions.has("The back was 2.2 times the leg in 1925, and 17.6 times in 2025.")
  expect captions.has(
    "The skin fold was 6% of the muzzle in 1925, and 3.4 times the muzzle in 2025."
  )
  expect captions.has("The leg was 1.7 times the stair in 1925, and 22% of the stair in 2025.")
  expect tab.texts(css(".trend .limit")) == ["40%", "50%", "3.2×", "70%", "100%"]
}
