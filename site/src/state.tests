// A tab that's asleep, or in the browser's history, doesn't hear what the others save.
import json
import test_tabs { css, wait }
import ./rules/helpers { classic, club_of }
import ./visits { open_record, recorded, save_elsewhere }

with test_tabs

table Move   | clicks: Str {
  sign       | "a merry tail; Sign it, and step into the elevator"
  ride       | "Ride up to 1965"
  amend      | "Amend instead; a merry tail; Carry the motion"
  withdraw   | "Withdraw"
  outcross   | "Change the sire; Choose Shep IV"
  send_home  | "Withdraw Laddie III"
  start_over | "New breed; Start over"
}

fn with_proposal(club: Club) -> Saved {
  var record = Saved(club)
  expect record.propose(club, :add(:rich_color)) and record.choose_farm_sire(club, 4)
  record
}

test "whatever's done in a tab that's out of date leaves the record alone, and the player is told" {
  move = each(Move.all)
  seen = if move == :sign { Saved(none) } else { with_proposal(club_of(classic, [none])) }
  newest = each(
    Saved(none),
    with_proposal(club_of(classic, [none])),
    with_proposal(club_of(classic, [none, none])),
    with_proposal(club_of(classic, [none], seed: 2)),
  )
  tab = open_record(json.encode(seen))
  save_elsewhere(tab, json.encode(newest), is_heard: false)
  for label in move.clicks.split_text("; ") { tab.click(label) }
  wait(1s)

  is_out_of_date = seen != newest
  expect (recorded(tab) == newest) == is_out_of_date
  expect tab.count(css(".toast"), showing: "changed in another tab") == Int(is_out_of_date)
}
