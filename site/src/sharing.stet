// A breed in a link. The dogs follow from the player's decisions, so only those need to be sent.
import browser
import codec
import json
import router
import widgets/toasts
import ./consent
import ./rules/club { Club }
import ./state

pub action copy_link(club: Club) {
  skip if running

  if await Clipboard.write("{window.origin}/?breed={code_for(club)}") {
    toasts.show("Link copied. Whoever opens it will meet the same dogs.", kind: :success)
  } else {
    toasts.show("This browser wouldn't copy the link.", kind: :error)
  }
}

// Takes in the breed that the page's address names, if it names one.
pub fn accept_link() {
  code = router.query("breed") else return

  // The link is used up, so that a reload doesn't undo the rides that follow.
  router.replace("/")
  shared = club_in(code) else {
    toasts.show("That link doesn't lead to a breed. It may have been cut short.", kind: :error)
    return
  }

  // If another tab changes the record while the question is open, it's asked afresh.
  while shared != state.club and not state.adopt(shared) {
    own = state.club else return
    if not await consent.may_discard(own, copy shared) { return }
    if state.discard(own, copy shared) { return }
  }
}

fn code_for(club: Club) -> Text { codec.base64_url(json.encode(club)) }

fn club_in(code: Str) -> Club? {
  club = try json.try_decode<Club>(try (try codec.from_base64(code)).utf8())
  if club.studbook() is none { none } else { club }
}
