// A framed portrait, and the troubles on its plaque, for the decades' champions and the finale.
import ../art/figure { Likeness }
import ../rules/calendar { generations_per_ride, year_of }
import ../rules/dogs { Dog }
import ../rules/health { Ailment, Trouble, complaint }
import ../rules/names { name_of }
import ../rules/ratios { Ratio, ratio_of }

pub view Painting(dog: Dog, room: F64?) {
  <figure class="painting era-{dog.id.generation / generations_per_ride}">
    <div class="canvas"><Likeness dog={dog} room={room}/></div>
    <figcaption>"{name_of(dog.id)}, {year_of(dog.id.generation)}"</figcaption>
  </figure>
}

pub view Ailing(troubles: [Trouble]) {
  for trouble in troubles {
    <li class="ailing">
      <strong>"{complaint(trouble.ailment)}: "</strong>
      {brief_cause(trouble.ailment, ratio_of(trouble))}
    </li>
  }
}

pub fn brief_cause(ailment: Ailment, ratio: Ratio) -> Text {
  "{ailment.part.label} {ratio.against(ailment.whole.label)}"
}
