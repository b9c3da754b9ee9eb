// The end of the century: where the breed began, where it ended, and where it might have.
import ../art/figure { room_for }
import ../rules/calendar { top_floor, year_at }
import ../rules/club { Club }
import ../rules/dogs { Dog, dogs_per_generation }
import ../rules/health { examine }
import ../rules/hindsight { sound_count, verdict_on }
import ../rules/studbook { Studbook }
import ./painting { Ailing, Painting }

data Exhibit { key title: Text, dog: Dog }

fn exhibits(club: Club, book: Studbook) -> List<Exhibit> {
  var hung: List<Exhibit> = [
    Exhibit { title: "What you started with", dog: book.at(0).champion() },
    Exhibit { title: "What you got", dog: book.at(top_floor).champion() },
  ]
  for (title, supposed) in [
    ("Had you never amended", club.unamended()),
    ("Had you never outcrossed", club.uncrossed()),
  ] {
    if supposed != club and supposed.studbook() is some(other) {
      hung.push(Exhibit { title, dog: other.at(top_floor).champion() })
    }
  }

  hung
}

pub view Finale(club: Club, book: Studbook) {
  live hung = exhibits(club, book)
  live room = @hung.map(it => room_for(it.dog)).max()

  <div class="finale">
    <h2>{verdict_on(book.generations)}</h2>
    <p>
      "In {year_at(top_floor)}, the vet passes {sound_count(book.at(top_floor))} of the "
      "{dogs_per_generation} dogs as sound."
    </p>
    <div class="exhibits of-{@hung.size}">
      for exhibit in @hung {
        troubles = examine(exhibit.dog.body)
        <div>
          <h3>{exhibit.title}</h3>
          <Painting dog={exhibit.dog} room={@room}/>
          <ul class="plaque">
            if troubles.is_empty() {
              <li class="cured"><strong>"Breathes and walks freely."</strong></li>
            }
            <Ailing troubles={troubles}/>
          </ul>
        </div>
      }
    </div>
  </div>
}
