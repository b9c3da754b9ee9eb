// The portrait gallery, up to the floor that the player is on.
import icons { Icon }
import ../art/figure { Likeness, room_for }
import ../rules/calendar {
  Floor, first_year, floor_of, generation_at, generations_per_ride, top_floor, year_of,
}
import ../rules/club { Club }
import ../rules/decisions { Decisions }
import ../rules/dogs { Dog }
import ../rules/health { Ailment, Trouble, complaint }
import ../rules/names { name_of }
import ../rules/portraits { Portrait, portraits }
import ../rules/ratios { Ratio, ratio_in, ratio_of }
import ../rules/studbook { Studbook }
import ./amending { wording }
import ./finale { Finale }
import ./outcrossing { outcross_wording }
import ./trends { Trends }

pub view Gallery(club: Club, book: Studbook, floor: Floor) {
  live history = book.generations[..=generation_at(floor)].list()
  live hung = portraits(@history)
  live room = @hung.map(it => room_for(it.dog)).max()

  <section class="gallery">
    if floor == top_floor { <Finale club={club} book={book}/> }
    <h2>"A champion for every decade"</h2>
    <p>
      "All are painted to the same scale, and compared with the foundation stock of {first_year}. "
      "The exaggerations allow for size: a part that's “much longer” for the dog may still measure less."
    </p>
    <ol>
      for portrait in @hung key portrait.dog.id {
        <li>
          <Painting dog={portrait.dog} room={@room}/>
          <Plaque portrait={portrait}>
            if floor_of(portrait.dog.id.generation) is some(stop) {
              <Minutes decided={club.decided_at(stop)} floor={stop}/>
            }
          </Plaque>
        </li>
      }
    </ol>
    <Trends
      history={@history}
      amended={club.amendments_before(floor)}
      outcrossed={club.outcross_before(floor)}
    />
  </section>
}

pub view Painting(dog: Dog, room: F64?) {
  <figure class="painting era-{dog.id.generation / generations_per_ride}">
    <div class="canvas"><Likeness dog={dog} room={room}/></div>
    <figcaption>"{name_of(dog.id)}, {year_of(dog.id.generation)}"</figcaption>
  </figure>
}

view Plaque(portrait: Portrait, children: view()) {
  <div class="plaque">
    <p class="exaggerations">
      if portrait.dog.id.generation == 0 {
        "A dog, as found."
      } else if portrait.exaggerations.is_empty() {
        "No great exaggeration."
      } else {
        "Much {portrait.exaggerations.join(", ")}."
      }
    </p>
    <ul>
      <Ailing troubles={portrait.troubles}/>
      for ailment in portrait.cured {
        <li class="cured">
          <Icon name={icons.heart}/>
          <strong>"Recovered from “{complaint(ailment)}”: "</strong>
          {brief_cause(ailment, ratio_in(portrait.dog.body, ailment))}
        </li>
      }
      if not portrait.receding.is_empty() {
        <li class="receding">
          <strong>"Less extreme now: "</strong>
          {portrait.receding.map(trait => "{trait.label}").join(", ")}
        </li>
      }
    </ul>
    children()
  </div>
}

// What was decided at a stop, at the foot of its champion's plaque.
view Minutes(decided: Decisions, floor: Floor) {
  if decided.amendment is some(amendment) { <p class="wording">{wording(amendment)}</p> }
  if decided.farm_sire(floor) is some(farm_sire) {
    <p class="wording outcross">{outcross_wording(farm_sire)}</p>
  }
}

pub view Ailing(troubles: [Trouble]) {
  for trouble in troubles {
    <li class="ailing">
      <strong>"{complaint(trouble.ailment)}: "</strong>
      {brief_cause(trouble.ailment, ratio_of(trouble))}
    </li>
  }
}

fn brief_cause(ailment: Ailment, ratio: Ratio) -> Text {
  "{ailment.part.label} {ratio.against(ailment.whole.label)}"
}
