// What the twenty years since the last stop have done to the breed.
import ../rules/blood { Legacy, has_new_blood, legacy_at }
import ../rules/calendar { Floor, year_at, year_of }
import ../rules/changes { Reason, changes, describe, typical }
import ../rules/studbook { Studbook }

pub view News(book: Studbook, floor: Floor) {
  live found = changes(
    typical(book.at(floor - 1)),
    typical(book.at(floor)),
    book.at(floor).standard,
    has_new_blood: has_new_blood(book, floor),
  )

  <section class="panel news" aria-labelledby="news">
    <h2 id="news">"Since {year_at(floor - 1)}"</h2>
    if legacy_at(book, floor) is some(legacy) { <p class="legacy">{headline(legacy)}</p> }
    if @found.is_empty() { <p class="hint">"The breed has hardly changed."</p> }
    <p class="hint">
      "Size is allowed for: a part that's “longer” is longer for the dog, and may still measure less."
    </p>
    <ul>
      for change in @found {
        <li class={tone(change.reason)}>
          <strong>{describe(change.trait, change.from, change.to)}</strong>
          <Shift from={change.from} to={change.to}/>
          <span class="hint">{explanation(change.reason)}</span>
        </li>
      }
    </ul>
  </section>
}

fn headline(legacy: Legacy) -> Text {
  match legacy {
    :remains(blood) => "Farm blood: {blood.text()} of the average dog"
    :bred_out(generation) => "The farm blood was bred out by {year_of(generation)}"
  }
}

fn tone(reason: Reason) -> Literal {
  match reason {
    :rewarded(_) => "rewarded"
    :came_in => "came-in"
    :dragged(_) => "dragged"
    :unasked => "unasked"
  }
}

fn explanation(reason: Reason) -> Text {
  match reason {
    :rewarded(phrases) => "Rewarded by {phrases.map(phrase => "“{phrase.words}”").join(" and ")}."
    :came_in => "Came in with the farm blood."
    :dragged(leader) => "Dragged along by the {leader.label}."
    :unasked => "Nobody asked for this."
  }
}

// An arrow along a trait's whole range.
view Shift(from: Int, to: Int) {
  <svg class="shift" viewBox="-40 -45 1080 90" aria-hidden="true">
    <path class="range" d="M0 0H1000"/>
    <path class="travel" d="M{from} 0H{to}"/>
    <path class="arrow" d="M{to} -42v84l{if to < from { -52 } else { 52 }} -42Z"/>
  </svg>
}
