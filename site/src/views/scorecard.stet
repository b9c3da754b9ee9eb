// The standard that's in force at a show, with one dog's marks against it.
import ../rules/calendar { year_of }
import ../rules/dogs { Dog }
import ../rules/generations { Generation }
import ../rules/names { name_of }
import ../rules/phrases { Phrase, Sizing, full_marks, mark, marks_text, reading, sizing }

pub view Scorecard(show: Generation, dog: Dog, children: view()) {
  clauses = show.standard.clauses

  <section class="parchment scorecard" aria-labelledby="standard">
    <h2 id="standard">"The standard of {year_of(show.number)}"</h2>
    <p class="preamble">"The perfect specimen shall have"</p>
    <ol class="clauses">
      for phrase in clauses {
        <li>
          <span class="words">{phrase.words}</span>
          <span class="marks">{marks_text(mark(phrase, dog.body))}</span>
          <span class="reading"><b>"Judges: "</b>{reading(phrase)}</span>
        </li>
      }
    </ol>
    <p class="hint">{allowance(clauses)}</p>
    <p class="total">
      <span>"{name_of(dog.id)}'s marks"</span>
      <strong>"{marks_text(show.points(dog))} of {clauses.size * full_marks / 10}"</strong>
    </p>
    children()
  </section>
}

fn allowance(clauses: [Phrase]) -> Text {
  exceptions = [
    exception(clauses, :true_lengths, "go by true lengths"),
    exception(clauses, :marked, "mark the size itself"),
  ].filter_map(it => it)
  if exceptions.is_empty() { return "The judges allow for a dog's size." }
  "The judges allow for a dog's size, but {exceptions.join(", and ")}."
}

fn exception(clauses: [Phrase], kind: Sizing, practice: Str) -> Text? {
  named = clauses.filter(phrase => sizing(phrase) == kind).map(phrase => "“{phrase.words}”")
  if named.is_empty() { none } else { "{practice} for {named.join(" and ")}" }
}
