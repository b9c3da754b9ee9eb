// The ground floor, where the standard is written.
import icons { Icon }
import random
import ../art/figure { Figure }
import ../drafting
import ../rules/calendar { first_year }
import ../rules/club { BreedName, Club, founding_topics, max_name_length }
import ../rules/dogs { foundation_stock }
import ../rules/phrases { Phrase }
import ../rules/standard { Standard, max_clauses }
import ./phrase_book { PhraseBook }

const suggested_names: List<BreedName> = [
  "Dorking Terrier", "Lesser Pemberton", "Tooting Spaniel", "Much Wenlock Hound",
  "Old Bognor Setter",
]

pub view Lobby(on.found: Club) {
  var seed = u32(Random.below(1 << 32))

  live name = drafting.draft.name
  live clauses = drafting.draft.clauses
  live suggested_name = suggested_names[Int(@seed) % suggested_names.size]
  live breed: BreedName? = if @name.is_blank() {
    @suggested_name
  } else {
    BreedName.of(@name.trim())
  }

  live is_full = @clauses.size == max_clauses

  fn toggle(phrase: Phrase) { drafting.change(it => it.toggle(phrase)) }

  fn suggest() {
    var rng = random.new(Random.below(1 << 32))
    surprise = rng.sample(Phrase.all.filter(phrase => founding_topics.has(phrase.topic)), 3)
    drafting.change(it => it.rewrite(surprise))
  }

  fn found() {
    if @breed is some(breed) and Standard.of(@clauses) is some(standard) {
      on.found(Club { breed, seed: @seed, standard })
    }
  }

  <main class="lobby">
    <header class="marquee">
      <hgroup>
        <p class="eyebrow">"Ground floor · {first_year}"</p>
        <h1>"The Breed Standard"</h1>
        <p>
          "Write down what makes a perfect dog. Then ride the elevator a century forward, and meet "
          "what fifty generations of literal-minded breeders made of your words."
        </p>
      </hgroup>
      <Founders seed={@seed}/>
    </header>
    <section class="panel" aria-labelledby="phrases">
      <header>
        <h2 id="phrases">"Choose up to {max_clauses} phrases"</h2>
        <button class="ghost small" on.click={suggest()}>
          <Icon name={icons.dices}/>"Surprise me"
        </button>
      </header>
      <PhraseBook
        topics={founding_topics}
        chosen={@clauses}
        barred={Phrase.all.filter(phrase => @is_full and not @clauses.has(phrase))}
        on.pick={toggle(value)}
      />
    </section>
    <form class="parchment" on.submit={found()}>
      <label class="breed-name">
        <span class="eyebrow">"Name of the breed"</span>
        <input
          value={@name}
          on.input={drafting.change(it => it.name = copy value)}
          placeholder={@suggested_name}
          maxlength={max_name_length}
        />
      </label>
      <p class="preamble">"The perfect specimen shall have"</p>
      <DraftedClauses clauses={@clauses} on.remove={toggle(value)}/>
      <p class="hint" role="status">
        if @breed is none {
          "A name can have at most {max_name_length} letters."
        } else if @clauses.is_empty() {
          "Choose a phrase to begin. Three make a good start."
        } else if @is_full {
          "The standard is full. Remove a clause to make room."
        } else {
          "The judges will go by these words, and by nothing else."
        }
      </p>
      <button class="brass" disabled={@clauses.is_empty() or @breed is none}>
        <Icon name={icons.arrow_big_up}/>
        "Sign it, and step into the elevator"
      </button>
    </form>
  </main>
}

view DraftedClauses(clauses: [Phrase], on.remove: Phrase) {
  <ol class="clauses draft" tabindex="-1">
    for phrase in clauses {
      <li>
        <span class="words">{phrase.words}</span>
        <button
          type="button"
          class="ghost icon small"
          aria-label="Remove {phrase.words}"
          on.click={on.remove(phrase)}
        >
          <Icon name={icons.x}/>
        </button>
      </li>
    }
    for line in clauses.size..max_clauses { <li class="blank" aria-hidden="true"></li> }
  </ol>
}

// Three of the dogs that this club will begin with.
view Founders(seed: u32) {
  live dogs = foundation_stock(seed)

  <figure class="founders">
    <svg viewBox="-1550 -930 3100 980" role="img" aria-label="Three ordinary farm dogs">
      <g transform="translate(-1070 0)"><Figure dog={@dogs[0]}/></g>
      <g transform="translate(-80 0)"><Figure dog={@dogs[1]} mouth={:panting}/></g>
      <g transform="translate(1070 0) scale(-1 1)"><Figure dog={@dogs[2]}/></g>
    </svg>
    <figcaption>"Your foundation stock. There is nothing wrong with them."</figcaption>
  </figure>
}
