// The century's one outcross: offering the farm's males, saving the choice and withdrawing it.
import icons { Icon }
import widgets/dialog
import ../art/figure { Likeness, room_for }
import ../rules/calendar { Floor, year_of }
import ../rules/club { Club }
import ../rules/dogs { Dog, DogId, Entry }
import ../rules/farm { Farm }
import ../rules/generations { Generation }
import ../rules/health { examine }
import ../rules/names { name_of }
import ../rules/phrases { full_marks, mark, marks_text }
import ../rules/standard { Standard }
import ../rules/studbook { Studbook, in_force_after }
import ../state
import ./dog_labels { standing }
import ./vet { Notes }
import ./wordings { outcross_wording }

// The outcross, at the foot of the standard.
pub view OutcrossRider(farm_sire: DogId, children: view()) {
  <div class="rider outcross">
    <p class="eyebrow">"Sire of twelve puppies in {year_of(farm_sire.generation + 1)}"</p>
    <p class="wording">{outcross_wording(farm_sire)}</p>
    children()
  </div>
}

// The farm dog who'll sire puppies on the next ride, if one has been chosen.
pub view PendingOutcross(club: Club, floor: Floor) {
  fn withdraw() {
    if not state.choose_farm_sire(club, none) {
      return state.say_overtaken("nothing was withdrawn")
    }

    Window.focus("outcross")
  }

  if state.pending.farm_sire(floor) is some(farm_sire) {
    <OutcrossRider farm_sire={farm_sire}>
      <button class="link" aria-label="Withdraw {name_of(farm_sire)}" on.click={withdraw()}>
        "Withdraw"
      </button>
    </OutcrossRider>
  }
}

pub view OutcrossButton(on.open) {
  <button id="outcross" on.click={on.open()}>
    <Icon name={icons.tractor}/>
    if state.pending.farm_sire_entry is none { "Outcross" } else { "Change the sire" }
  </button>
}

// The dialog that the button opens, for as long as its dogs can still be chosen.
pub view FarmOffer(club: Club, book: Studbook, floor: Floor, on.close) {
  fn choose(entry: Entry) {
    if not state.choose_farm_sire(club, entry) { state.say_overtaken("no farm dog was chosen") }
    on.close()
  }

  // While it's open, another tab may ride on from this floor, or open a link in which the outcross
  // has been used. Either sends the farm's males home.
  if floor != book.floor or not book.may_outcross() { return }

  // They're marked under the pending amendment, which always fits.
  coming = in_force_after(book.standard(), state.pending.amendment) else return

  <Farmyard
    seed={club.seed}
    show={book.at(floor)}
    standard={coming}
    chosen={state.pending.farm_sire_entry}
    on.close={on.close()}
    on.choose={choose(value)}
  />
}

// `standard` is the one that's about to come into force, which may not be this show's.
view Farmyard(
  seed: u32,
  show: Generation,
  standard: Standard,
  chosen: Entry?,
  on.close,
  on.choose: Entry,
) {
  live males = Farm(seed).males(show.number)
  live champion = show.champion()
  live room = (@males + [@champion]).map(room_for).max()

  next_year = year_of(show.number + 1)

  <dialog.Dialog class="farmyard light" aria-labelledby="farmyard" on.close={on.close()}>
    <header>
      <h2 id="farmyard" tabindex="-1" autofocus>"Outcross to a farm dog"</h2>
      <button on.click={on.close()}>"Cancel"</button>
    </header>
    <p class="hint">
      "The club may do this once in the century. He'll sire twelve of the 24 puppies of {next_year}, "
      "and his blood will only last if the judges will have it. These marks are under the standard of {next_year}."
    </p>
    <section class="candidate champion" aria-label={name_of(@champion.id)}>
      <Particulars dog={@champion} show={show} standard={standard} room={@room}/>
    </section>
    <div class="farm-males">
      for dog in @males {
        name = name_of(dog.id)
        is_chosen = chosen == dog.id.entry
        <section class="candidate" class.chosen={is_chosen} aria-label={name}>
          <Particulars dog={dog} show={show} standard={standard} room={@room}>
            // On a phone, the champion has scrolled out of sight.
            <p class="hint rival">
              "{name_of(@champion.id)} has {marks_text(standard.points(@champion.body))}."
            </p>
          </Particulars>
          <button class="primary" on.click={on.choose(dog.id.entry)}>
            if is_chosen { "Keep {name}" } else { "Choose {name}" }
          </button>
        </section>
      }
    </div>
  </dialog.Dialog>
}

view Particulars(dog: Dog, show: Generation, standard: Standard, room: F64?, children: view()) {
  <Likeness dog={dog} room={room}/>
  <div class="summary">
    <h3>{name_of(dog.id)}</h3>
    <p class="hint">{standing(show, dog)}</p>
    <p class="points">
      "{marks_text(standard.points(dog.body))} of {standard.clauses.size * full_marks / 10} marks"
    </p>
    children()
  </div>
  <dl>
    for phrase in standard.clauses {
      <div><dt>{phrase.words}</dt><dd>{marks_text(mark(phrase, dog.body))}</dd></div>
    }
  </dl>
  <Notes troubles={examine(dog.body)}/>
}
