import test_tabs { css }
import ../rules/helpers { trace_of_the_farm }
import ../visits { open_club }

with test_tabs

test "a past floor has its amendment, then its outcross, and only the way back" {
  tab = open_club(trace_of_the_farm())
  tab.click("1945")
  expect tab.texts(css(".scorecard .rider p, .scorecard .rider + .hint")) == [
    "Amendment, in force from 1947",
    "For “a sturdy build”, read “a rich color”.",
    "Sire of twelve puppies in 1947",
    "Outcross to Flint III, a farm dog.",
    "This is history now, and can't be amended.",
  ]
  expect tab.texts(css(".scorecard button")) == ["Return to 1965"]
}
