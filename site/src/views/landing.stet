// What's outside the elevator's doors.
import icons { Icon }
import widgets/dialog
import ../art/figure { Likeness }
import ../elevator
import ../rules/club { Club }
import ../rules/studbook { Studbook, top_floor, year_at }
import ../state
import ./ride { FloorButtons }

pub view Landing(club: Club, book: Studbook) {
  <main class="landing">
    <header class="masthead">
      <hgroup>
        <p class="eyebrow">"The Breed Standard"</p>
        <h1>{club.breed}</h1>
      </hgroup>
      <FloorButtons/>
      <div class="row">
        <button class="ghost" on.click={await start_over(club)}>
          <Icon name={icons.rotate_ccw}/>
          "New breed"
        </button>
      </div>
    </header>
    <Likeness dog={book.at(elevator.floor).champion()}/>
    if book.floor < top_floor {
      <button class="brass" on.click={elevator.ascend(club.after_ride(none))}>
        "Ride up to {year_at(book.floor + 1)}"
      </button>
    }
  </main>
}

fn start_over(club: Club) {
  detail = "The {club.breed}'s stud book and portraits will be thrown away."
  if await dialog.confirm(
    "Found a new breed?",
    detail: detail,
    accept: "Start over",
    is_destructive: true,
  ) {
    state.save(none)
  }
}
