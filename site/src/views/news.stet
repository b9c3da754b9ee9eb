// What the twenty years since the last stop have done to the breed.
import ../rules/changes { Reason, changes, describe, typical }
import ../rules/generations { Generation }
import ../rules/studbook { year_of }

pub view News(earlier: Generation, show: Generation) {
  live found = changes(typical(earlier), typical(show), show.standard)

  <section class="panel news" aria-labelledby="news">
    <h2 id="news">"Since {year_of(earlier.number)}"</h2>
    if @found.is_empty() { <p class="hint">"The breed has hardly changed."</p> }
    <ul>
      for change in @found {
        <li class={tone(change.reason)}>
          <strong>{describe(change.trait, change.from, change.to)}</strong>
          <Shift from={change.from} to={change.to}/>
          <span class="hint">{explanation(change.reason)}</span>
        </li>
      }
    </ul>
  </section>
}

fn tone(reason: Reason) -> Literal {
  match reason {
    :rewarded(_) => "rewarded"
    :dragged(_) => "dragged"
    :unasked => "unasked"
  }
}

fn explanation(reason: Reason) -> Text {
  match reason {
    :rewarded(phrases) => "Rewarded by {phrases.map(phrase => "“{phrase.words}”").join(" and ")}."
    :dragged(leader) => "Dragged along by the {leader.label}."
    :unasked => "Nobody asked for this."
  }
}

// An arrow along a trait's whole range.
view Shift(from: Int, to: Int) {
  <svg class="shift" viewBox="-40 -45 1080 90" aria-hidden="true">
    <path class="range" d="M0 0H1000"/>
    <path class="travel" d="M{from} 0H{to}"/>
    <path class="arrow" d="M{to} -42v84l{if to < from { -52 } else { 52 }} -42Z"/>
  </svg>
}
