// The one amendment that each stop allows, the outcross, and the way on to the next floor.
import icons { Icon }
import widgets/dialog
import ../elevator
import ../rules/calendar { Floor, top_floor, year_at, years_per_generation }
import ../rules/club { Club }
import ../rules/dogs { Entry }
import ../rules/names { name_of }
import ../rules/phrases { Phrase, Topic }
import ../rules/standard { Amendment, Standard, max_clauses }
import ../rules/studbook { Studbook, in_force_after }
import ../state
import ./outcrossing { Farmyard, SireRider }
import ./phrase_book { PhraseBook }
import ./wordings { amendment_wording }

// What the player can do from a floor. Only the highest one that's been reached can be amended.
pub view Onward(club: Club, book: Studbook, floor: Floor, on.finish) {
  var is_amending = false
  var is_outcrossing = false

  fn propose(amendment: Amendment?) {
    if not state.propose(club, amendment) { state.say_overtaken("nothing was amended") }
  }

  fn choose_sire(sire: Entry) {
    if not state.choose_farm_sire(club, sire) { state.say_overtaken("no farm dog was chosen") }
  }

  fn withdraw_sire() {
    if not state.choose_farm_sire(club, none) {
      return state.say_overtaken("nothing was withdrawn")
    }

    Window.focus("outcross")
  }

  if club.outcross_before(floor) is some(stop) {
    <p class="hint outcross-used">"The club's one outcross was used in {year_at(stop)}."</p>
  }
  if floor < book.floor {
    decided = club.decided_at(floor)
    if decided.amendment is some(amendment) {
      <Rider amendment={amendment} floor={floor}/>
    }
    if decided.farm_sire(floor) is some(sire) { <SireRider sire={sire}/> }
    <p class="hint">"This is history now, and can't be amended."</p>
    <button class="brass" on.click={elevator.visit(book.floor)}>
      "Return to {year_at(book.floor)}"
    </button>
  } else if floor < top_floor {
    if state.pending.amendment is some(amendment) {
      <Rider amendment={amendment} floor={floor}>
        <button class="link" on.click={propose(none)}>"Withdraw"</button>
      </Rider>
    }
    if state.pending.farm_sire(floor) is some(sire) {
      <SireRider sire={sire}>
        <button class="link" aria-label="Withdraw {name_of(sire)}" on.click={withdraw_sire()}>
          "Withdraw"
        </button>
      </SireRider>
    }
    <div class="onward">
      <button on.click={@is_amending = true}>
        <Icon name={icons.pen_line}/>
        if state.pending.amendment is none { "Amend a clause" } else { "Amend instead" }
      </button>
      if book.may_outcross() {
        <button id="outcross" on.click={@is_outcrossing = true}>
          <Icon name={icons.tractor}/>
          if state.pending.farm_sire_entry is none { "Outcross" } else { "Change the sire" }
        </button>
      }
      <button class="brass" on.click={elevator.ascend(club.after_ride(state.pending))}>
        <Icon name={icons.arrow_big_up}/>
        "Ride up to {year_at(floor + 1)}"
      </button>
    </div>
  } else {
    <p class="hint">"This is the top floor. The standard is out of your hands."</p>
    <button class="brass" on.click={on.finish()}>"See how the century turned out"</button>
  }
  if @is_amending {
    <Committee
      standard={book.standard()}
      on.close={@is_amending = false}
      on.carry={
        propose(value)
        @is_amending = false
      }
    />
  }
  if @is_outcrossing
      and floor == book.floor
      and book.may_outcross()
      and in_force_after(book.standard(), state.pending.amendment) is some(coming) {
    <Farmyard
      seed={club.seed}
      show={book.at(floor)}
      standard={coming}
      chosen={state.pending.farm_sire_entry}
      on.close={@is_outcrossing = false}
      on.choose={
        choose_sire(value)
        @is_outcrossing = false
      }
    />
  }
}

// An amendment, in red ink at the foot of the standard.
view Rider(amendment: Amendment, floor: Floor, children: view()) {
  <div class="rider">
    <p class="eyebrow">"Amendment, in force from {year_at(floor) + years_per_generation}"</p>
    <p class="wording">{amendment_wording(amendment)}</p>
    children()
  </div>
}

// The vet comes first, having waited twenty years to be asked.
const amending_topics: List<Topic> = [:health, :head, :body, :legs, :finish]

view Committee(standard: Standard, on.close, on.carry: Amendment) {
  // With no clause chosen, the new phrase is added to the others.
  var clause: Phrase? = standard.clauses[0]
  var phrase: Phrase? = none
  var is_striking = false

  live motion: Amendment? = match (@clause, @phrase) {
    (some(from), some(to)) => :reword(from, to)
    (none, some(added)) => :add(added)
    (some(struck), none) if @is_striking => :strike(struck)
    else => none
  }

  fn choose_phrase(chosen: Phrase?) {
    @phrase = chosen
    @is_striking = chosen is none
  }

  <dialog.Dialog class="committee light" aria-labelledby="committee" on.close={on.close()}>
    <h2 id="committee">"Amend one clause"</h2>
    <p class="hint">
      "The dogs already born stay as they are. The judges will use the new words from the next show on."
    </p>
    <div class="choices" role="group" aria-label="Clause to amend">
      <h3>"Which clause?"</h3>
      for written in standard.clauses {
        <button
          class="phrase"
          aria-pressed={@clause == written}
          aria-label="Amend {written.words}"
          on.click={@clause = written}
        >
          {written.words}
        </button>
      }
      if standard.clauses.size < max_clauses {
        <button class="phrase blank" aria-pressed={@clause is none} on.click={@clause = none}>
          "a new clause"
        </button>
      }
    </div>
    <div class="choices">
      <h3>"What should it say?"</h3>
      if @clause is not none and standard.clauses.size > 1 {
        <button class="phrase blank" aria-pressed={@is_striking} on.click={choose_phrase(none)}>
          "nothing: strike it out"
        </button>
      }
    </div>
    <PhraseBook
      topics={amending_topics}
      chosen={Phrase.all.filter(it => it == @phrase)}
      barred={standard.clauses}
      on.pick={choose_phrase(value)}
    />
    <footer>
      <p class="wording" role="status">
        {@motion.map(amendment_wording) else "Choose the new words."}
      </p>
      <button on.click={on.close()}>"Cancel"</button>
      <button
        class="primary"
        disabled={@motion is none}
        on.click={if @motion is some(motion) { on.carry(motion) }}
      >
        "Carry the motion"
      </button>
    </footer>
  </dialog.Dialog>
}
