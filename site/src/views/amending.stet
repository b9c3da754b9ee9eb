// The one amendment that each stop allows: moving it, saving it and withdrawing it.
import icons { Icon }
import widgets/dialog
import ../rules/calendar { Floor, year_at, years_per_generation }
import ../rules/club { Club }
import ../rules/phrases { Phrase, Topic }
import ../rules/standard { Amendment, Standard, max_clauses }
import ../state
import ./phrase_book { PhraseBook }
import ./wordings { amendment_wording }

// An amendment, in red ink at the foot of the standard.
pub view AmendmentRider(amendment: Amendment, floor: Floor, children: view()) {
  <div class="rider">
    <p class="eyebrow">"Amendment, in force from {year_at(floor) + years_per_generation}"</p>
    <p class="wording">{amendment_wording(amendment)}</p>
    children()
  </div>
}

// The amendment that the next ride will bring into force, if there is one.
pub view PendingAmendment(club: Club, floor: Floor) {
  if state.pending.amendment is some(amendment) {
    <AmendmentRider amendment={amendment} floor={floor}>
      <button class="link" on.click={propose(club, none)}>"Withdraw"</button>
    </AmendmentRider>
  }
}

pub view AmendButton(on.open) {
  <button on.click={on.open()}>
    <Icon name={icons.pen_line}/>
    if state.pending.amendment is none { "Amend a clause" } else { "Amend instead" }
  </button>
}

fn propose(club: Club, amendment: Amendment?) {
  if not state.propose(club, amendment) { state.say_overtaken("nothing was amended") }
}

// The vet comes first, having waited twenty years to be asked.
const amending_topics: List<Topic> = [:health, :head, :body, :legs, :finish]

pub view Committee(club: Club, standard: Standard, on.close) {
  // With no clause chosen, the new phrase is added to the others.
  var clause: Phrase? = standard.clauses[0]
  var phrase: Phrase? = none
  var is_striking = false

  live motion: Amendment? = match (@clause, @phrase) {
    (some(from), some(to)) => :reword(from, to)
    (none, some(added)) => :add(added)
    (some(struck), none) if @is_striking => :strike(struck)
    else => none
  }

  fn choose_phrase(chosen: Phrase?) {
    @phrase = chosen
    @is_striking = chosen is none
  }

  fn carry(amendment: Amendment) {
    propose(club, amendment)
    on.close()
  }

  <dialog.Dialog class="committee light" aria-labelledby="committee" on.close={on.close()}>
    <h2 id="committee">"Amend one clause"</h2>
    <p class="hint">
      "The dogs already born stay as they are. The judges will use the new words from the next show on."
    </p>
    <div class="choices" role="group" aria-label="Clause to amend">
      <h3>"Which clause?"</h3>
      for written in standard.clauses {
        <button
          class="phrase"
          aria-pressed={@clause == written}
          aria-label="Amend {written.words}"
          on.click={@clause = written}
        >
          {written.words}
        </button>
      }
      if standard.clauses.size < max_clauses {
        <button class="phrase blank" aria-pressed={@clause is none} on.click={@clause = none}>
          "a new clause"
        </button>
      }
    </div>
    <div class="choices">
      <h3>"What should it say?"</h3>
      if @clause is not none and standard.clauses.size > 1 {
        <button class="phrase blank" aria-pressed={@is_striking} on.click={choose_phrase(none)}>
          "nothing: strike it out"
        </button>
      }
    </div>
    <PhraseBook
      topics={amending_topics}
      chosen={Phrase.all.filter(it => it == @phrase)}
      barred={standard.clauses}
      on.pick={choose_phrase(value)}
    />
    <footer>
      <p class="wording" role="status">
        {@motion.map(amendment_wording) else "Choose the new words."}
      </p>
      <button on.click={on.close()}>"Cancel"</button>
      <button
        class="primary"
        disabled={@motion is none}
        on.click={if @motion is some(motion) { carry(motion) }}
      >
        "Carry the motion"
      </button>
    </footer>
  </dialog.Dialog>
}
