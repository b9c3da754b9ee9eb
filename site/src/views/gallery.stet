// The portrait gallery, up to the floor that the player is on.
import icons { Icon }
import ../art/figure { room_for }
import ../rules/calendar { Floor, first_year, floor_of, generation_at, top_floor }
import ../rules/club { Club }
import ../rules/decisions { Decisions }
import ../rules/health { complaint }
import ../rules/portraits { Portrait, portraits }
import ../rules/ratios { ratio_in }
import ../rules/studbook { Studbook }
import ./finale { Finale }
import ./painting { Ailing, Painting, brief_cause }
import ./trends { Trends }
import ./wordings { amendment_wording, outcross_wording }

pub view Gallery(club: Club, book: Studbook, floor: Floor) {
  live history = book.generations[..=generation_at(floor)].list()
  live hung = portraits(@history)
  live room = @hung.map(it => room_for(it.dog)).max()

  <section class="gallery">
    if floor == top_floor { <Finale club={club} book={book}/> }
    <h2>"A champion for every decade"</h2>
    <p>
      "All are painted to the same scale, and compared with the foundation stock of {first_year}. "
      "The exaggerations allow for size: a part that's “much longer” for the dog may still measure less."
    </p>
    <ol>
      for portrait in @hung key portrait.dog.id {
        <li>
          <Painting dog={portrait.dog} room={@room}/>
          <Plaque portrait={portrait}>
            if floor_of(portrait.dog.id.generation) is some(stop) {
              <Minutes decided={club.decided_at(stop)} floor={stop}/>
            }
          </Plaque>
        </li>
      }
    </ol>
    <Trends
      history={@history}
      amended={club.amendments_before(floor)}
      outcrossed={club.outcross_before(floor)}
    />
  </section>
}

view Plaque(portrait: Portrait, children: view()) {
  <div class="plaque">
    <p class="exaggerations">
      if portrait.dog.id.generation == 0 {
        "A dog, as found."
      } else if portrait.exaggerations.is_empty() {
        "No great exaggeration."
      } else {
        "Much {portrait.exaggerations.join(", ")}."
      }
    </p>
    <ul>
      <Ailing troubles={portrait.troubles}/>
      for ailment in portrait.cured {
        <li class="cured">
          <Icon name={icons.heart}/>
          <strong>"Recovered from “{complaint(ailment)}”: "</strong>
          {brief_cause(ailment, ratio_in(portrait.dog.body, ailment))}
        </li>
      }
      if not portrait.receding.is_empty() {
        <li class="receding">
          <strong>"Less extreme now: "</strong>
          {portrait.receding.map(trait => "{trait.label}").join(", ")}
        </li>
      }
    </ul>
    children()
  </div>
}

// What was decided at a stop, at the foot of its champion's plaque.
view Minutes(decided: Decisions, floor: Floor) {
  if decided.amendment is some(amendment) { <p class="wording">{amendment_wording(amendment)}</p> }
  if decided.farm_sire(floor) is some(farm_sire) {
    <p class="wording outcross">{outcross_wording(farm_sire)}</p>
  }
}
