// What's outside the elevator's doors.
import icons { Icon }
import widgets/dialog
import ../elevator
import ../rules/club { Club }
import ../rules/dogs { Entry }
import ../rules/studbook { Floor, Studbook }
import ../state
import ./amending { Onward }
import ./news { News }
import ./ride { FloorButtons }
import ./ring { Ring }
import ./scorecard { Scorecard }

pub view Landing(club: Club, book: Studbook) {
  <main class="landing">
    <header class="masthead">
      <hgroup>
        <p class="eyebrow">"The Breed Standard"</p>
        <h1>{club.breed}</h1>
      </hgroup>
      <FloorButtons/>
      <div class="row">
        <button class="ghost" on.click={await start_over(club)}>
          <Icon name={icons.rotate_ccw}/>
          "New breed"
        </button>
      </div>
    </header>
    <Stop key={elevator.floor} club={club} book={book} floor={elevator.floor}/>
  </main>
}

view Stop(club: Club, book: Studbook, floor: Floor) {
  var chosen: Entry? = none

  live show = book.at(floor)
  live dog = if @chosen is some(entry) { @show.dogs[entry] } else { @show.champion() }
  live ghost = if floor > 0 { some(book.at(0).champion()) } else { none }

  <div class="two-columns">
    <Ring show={@show} dog={@dog} ghost={@ghost} on.choose={@chosen = value}/>
    <div class="stack">
      <Scorecard show={@show} dog={@dog}>
        <Onward club={club} book={book} floor={floor}/>
      </Scorecard>
      if floor > 0 { <News earlier={book.at(floor - 1)} show={@show}/> }
    </div>
  </div>
}

fn start_over(club: Club) {
  detail = "The {club.breed}'s stud book and portraits will be thrown away."
  if await dialog.confirm(
    "Found a new breed?",
    detail: detail,
    accept: "Start over",
    is_destructive: true,
  ) {
    state.save(none)
  }
}
