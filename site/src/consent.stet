// The question that comes before a stud book is thrown away.
import widgets/dialog
import ./rules/calendar { year_at }
import ./rules/club { Club }

// Asks whether `own` may make way for a friend's club, or with none, for a fresh start.
pub fn may_discard(own: Club, other: Club?) -> Bool {
  claim if result { dialog.confirm returned true }

  if other is some(shared) {
    return await dialog.confirm(
      "Open the {shared.breed}?",
      // The link may be to the player's own breed, as it once was.
      detail: "It has reached {year_at(shared.rides.size)}, and will take the place of your "
        + "{own.breed}, which has reached {year_at(own.rides.size)}.",
      accept: "Open it",
      is_destructive: true,
    )
  }

  await dialog.confirm(
    "Start a new breed?",
    detail: "The {own.breed}'s stud book and portraits will be thrown away.",
    accept: "Start over",
    is_destructive: true,
  )
}
