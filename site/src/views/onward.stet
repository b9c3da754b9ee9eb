// The foot of the standard: what's been decided at a floor, and the way on from it.
import icons { Icon }
import ../elevator
import ../rules/calendar { Floor, top_floor, year_at }
import ../rules/club { Club }
import ../rules/decisions { Decisions }
import ../rules/studbook { Studbook }
import ../state
import ./amending { AmendButton, AmendmentRider, Committee, PendingAmendment }
import ./outcrossing { FarmOffer, OutcrossButton, OutcrossRider, PendingOutcross }

pub view Onward(club: Club, book: Studbook, floor: Floor, on.finish) {
  // Each dialog saves its own decision. All that's kept here is whether it has been opened.
  var is_amending = false
  var is_outcrossing = false

  if club.outcross_before(floor) is some(stop) {
    <p class="hint outcross-used">"The club's one outcross was used in {year_at(stop)}."</p>
  }
  if floor < book.floor {
    <PastFloor decided={club.decided_at(floor)} floor={floor} present={book.floor}/>
  } else if floor < top_floor {
    <PresentFloor
      club={club}
      book={book}
      on.amend={@is_amending = true}
      on.outcross={@is_outcrossing = true}
    />
  } else {
    <TopFloor on.finish={on.finish()}/>
  }
  if @is_amending {
    <Committee club={club} standard={book.standard()} on.close={@is_amending = false}/>
  }
  if @is_outcrossing {
    <FarmOffer club={club} book={book} floor={floor} on.close={@is_outcrossing = false}/>
  }
}

view PastFloor(decided: Decisions, floor: Floor, present: Floor) {
  if decided.amendment is some(amendment) { <AmendmentRider amendment={amendment} floor={floor}/> }
  if decided.farm_sire(floor) is some(farm_sire) { <OutcrossRider farm_sire={farm_sire}/> }
  <p class="hint">"This is history now, and can't be amended."</p>
  <button class="brass" on.click={elevator.visit(present)}>"Return to {year_at(present)}"</button>
}

// The highest floor that's been reached is the only one where anything can be decided.
view PresentFloor(club: Club, book: Studbook, on.amend, on.outcross) {
  <PendingAmendment club={club} floor={book.floor}/>
  <PendingOutcross club={club} floor={book.floor}/>
  <div class="onward">
    <AmendButton on.open={on.amend()}/>
    if book.may_outcross() { <OutcrossButton on.open={on.outcross()}/> }
    <button class="brass" on.click={elevator.ascend(club.after_ride(state.pending))}>
      <Icon name={icons.arrow_big_up}/>
      "Ride up to {year_at(book.floor + 1)}"
    </button>
  </div>
}

view TopFloor(on.finish) {
  <p class="hint">"This is the top floor. The standard is out of your hands."</p>
  <button class="brass" on.click={on.finish()}>"See how the century turned out"</button>
}
