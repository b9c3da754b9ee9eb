// What's outside the elevator's doors.
import icons { Icon }
import widgets/tabs
import ../consent
import ../elevator
import ../rules/calendar { Floor, top_floor, year_at }
import ../rules/club { Club }
import ../rules/dogs { Entry }
import ../rules/studbook { Studbook }
import ../sharing
import ../state
import ./gallery { Gallery }
import ./news { News }
import ./onward { Onward }
import ./records { Records }
import ./ring { Ring }
import ./scorecard { Scorecard }

table Room | label: Str {
  ring     | "Show ring"
  records  | "Stud book"
  gallery  | "Portrait gallery"
}

pub view Landing(club: Club, book: Studbook) {
  var room = Room.ring

  <main class="landing">
    <Masthead club={club}/>
    <tabs.Tabs
      id="rooms"
      aria-label="Rooms"
      items={Room.all}
      selected={@room}
      on.select={@room = value}
    >
      view label(tab) { {tab.label} }
    </tabs.Tabs>
    <tabs.Panel id="rooms">
      <Stop key={elevator.floor} club={club} book={book} floor={elevator.floor} room={edit @room}/>
    </tabs.Panel>
  </main>
}

view Masthead(club: Club) {
  <header class="masthead">
    <hgroup>
      <p class="eyebrow">"The Breed Standard"</p>
      <h1>{club.breed}</h1>
    </hgroup>
    <FloorButtons/>
    <div class="row">
      <button class="ghost" aria-label="Copy link" on.click={sharing.copy_link(club)}>
        <Icon name={icons.link}/>
        <span class="wide-only">"Copy link"</span>
      </button>
      <button class="ghost" on.click={await start_over(club)}>
        <Icon name={icons.rotate_ccw}/>
        "New breed"
      </button>
    </div>
  </header>
}

// A button for each floor. Those that the elevator has reached can be visited again.
view FloorButtons() {
  <nav class="floor-buttons" aria-label="Floors">
    for floor in 0..=top_floor {
      <button
        class="plain"
        aria-current={floor == elevator.floor}
        disabled={floor > elevator.highest}
        on.click={elevator.visit(floor)}
      >
        {year_at(floor)}
      </button>
    }
  </nav>
}

view Stop(club: Club, book: Studbook, floor: Floor, edit room: Room) {
  var chosen: Entry? = none

  live show = book.at(floor)
  live dog = if @chosen is some(entry) { @show.dogs[entry] } else { @show.champion() }
  live ghost = if floor > 0 { some(book.at(0).champion()) } else { none }

  fn enter_gallery() {
    @room = :gallery
    Window.scroll_to("top")
  }

  match @room {
    :ring => <div class="two-columns">
      <Ring show={@show} dog={@dog} ghost={@ghost} on.choose={@chosen = value}/>
      <div class="stack">
        <Scorecard show={@show} dog={@dog}>
          <Onward club={club} book={book} floor={floor} on.finish={enter_gallery()}/>
        </Scorecard>
        if floor > 0 { <News book={book} floor={floor}/> }
      </div>
    </div>
    // If another tab rewrites this floor's past, the dog that was being looked up may be gone.
    :records => <Records key={club.as_of(floor)} book={book} start={@dog.id}/>
    :gallery => <Gallery club={club} book={book} floor={floor}/>
  }
}

fn start_over(club: Club) {
  if await consent.may_discard(club, none) and not state.discard(club, none) {
    state.say_overtaken("nothing was thrown away")
  }
}
