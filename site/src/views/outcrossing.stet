// The century's one outcross: the farm's four males, and the record of the one who's chosen.
import widgets/dialog
import ../art/figure { Likeness, room_for }
import ../rules/calendar { year_of }
import ../rules/dogs { Dog, DogId, Entry }
import ../rules/farm { Farm }
import ../rules/generations { Generation }
import ../rules/health { examine }
import ../rules/names { name_of }
import ../rules/phrases { full_marks, mark, marks_text }
import ../rules/standard { Standard }
import ./dog_labels { standing }
import ./vet { Notes }
import ./wordings { outcross_wording }

// The outcross, at the foot of the standard.
pub view SireRider(sire: DogId, children: view()) {
  <div class="rider outcross">
    <p class="eyebrow">"Sire of twelve puppies in {year_of(sire.generation + 1)}"</p>
    <p class="wording">{outcross_wording(sire)}</p>
    children()
  </div>
}

// `standard` is the one that's about to come into force, which may not be this show's.
pub view Farmyard(
  seed: u32,
  show: Generation,
  standard: Standard,
  chosen: Entry?,
  on.close,
  on.choose: Entry,
) {
  live males = Farm(seed).males(show.number)
  live champion = show.champion()
  live room = (@males + [@champion]).map(room_for).max()

  next_year = year_of(show.number + 1)

  <dialog.Dialog class="farmyard light" aria-labelledby="farmyard" on.close={on.close()}>
    <header>
      <h2 id="farmyard" tabindex="-1" autofocus>"Outcross to a farm dog"</h2>
      <button on.click={on.close()}>"Cancel"</button>
    </header>
    <p class="hint">
      "The club may do this once in the century. He'll sire twelve of the 24 puppies of {next_year}, "
      "and his blood will only last if the judges will have it. These marks are under the standard of {next_year}."
    </p>
    <section class="candidate champion" aria-label={name_of(@champion.id)}>
      <Particulars dog={@champion} show={show} standard={standard} room={@room}/>
    </section>
    <div class="farm-males">
      for dog in @males {
        name = name_of(dog.id)
        is_chosen = chosen == dog.id.entry
        <section class="candidate" class.chosen={is_chosen} aria-label={name}>
          <Particulars dog={dog} show={show} standard={standard} room={@room}>
            // On a phone, the champion has scrolled out of sight.
            <p class="hint rival">
              "{name_of(@champion.id)} has {marks_text(standard.points(@champion.body))}."
            </p>
          </Particulars>
          <button class="primary" on.click={on.choose(dog.id.entry)}>
            if is_chosen { "Keep {name}" } else { "Choose {name}" }
          </button>
        </section>
      }
    </div>
  </dialog.Dialog>
}

view Particulars(dog: Dog, show: Generation, standard: Standard, room: F64?, children: view()) {
  <Likeness dog={dog} room={room}/>
  <div class="summary">
    <h3>{name_of(dog.id)}</h3>
    <p class="hint">{standing(show, dog)}</p>
    <p class="points">
      "{marks_text(standard.points(dog.body))} of {standard.clauses.size * full_marks / 10} marks"
    </p>
    children()
  </div>
  <dl>
    for phrase in standard.clauses {
      <div><dt>{phrase.words}</dt><dd>{marks_text(mark(phrase, dog.body))}</dd></div>
    }
  </dl>
  <Notes troubles={examine(dog.body)}/>
}
