import widgets/dialog
import widgets/toasts
import ./consent
import ./drafting
import ./elevator
import ./rules/decisions { Decisions }
import ./rules/saved { Saved }
import ./sharing
import ./state
import ./views/landing { Landing }
import ./views/lobby { Lobby }
import ./views/ride { Ride }

// A stud book is only thrown away once the player has said yes to a question about that very one,
// and nothing else writes the record.
claim before Saved.discard(_, own, other) { consent.may_discard(own, other) returned true }

claim never uses Storage.set except [
  state.record_ride,
  state.adopt,
  state.propose,
  state.choose_farm_sire,
  state.discard,
  drafting.change,
]

view Page() {
  task open_link { await sharing.accept_link() }

  <div id="top" class="building light">
    if state.club is some(club) and state.book is some(book) {
      <Landing key={club.seed} club={club} book={book}/>
    } else {
      <Lobby on.found={elevator.ascend(value.after_ride(Decisions {}))}/>
    }
    if elevator.journey is some(journey) { <Ride journey={journey}/> }
    <dialog.ConfirmDialog/>
    <toasts.ToastList/>
  </div>
}
