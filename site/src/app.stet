import widgets/dialog
import widgets/toasts
import ./elevator
import ./sharing
import ./state
import ./views/landing { Landing }
import ./views/lobby { Lobby }
import ./views/ride { Ride }

// A stud book is only thrown away once the player has said yes, and nothing else writes the record.
claim before state.discard_for(_) { dialog.confirm returned true }

claim never uses Storage.set except [
  state.record_ride,
  state.adopt,
  state.propose,
  state.discard_for,
]

view Page() {
  task open_link { await sharing.accept_link() }

  <div id="top" class="building light">
    if state.club is some(club) and state.book is some(book) {
      <Landing key={club.seed} club={club} book={book}/>
    } else {
      <Lobby on.found={elevator.ascend(value.after_ride(none))}/>
    }
    if elevator.journey is some(journey) { <Ride journey={journey}/> }
    <dialog.ConfirmDialog/>
    <toasts.ToastList/>
  </div>
}
