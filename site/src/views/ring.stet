// A year's show: the dogs in their order, and one of them in the ring.
import ../art/figure { Likeness, room_for }
import ../rules/calendar { generations_per_ride }
import ../rules/dogs { Dog, Entry }
import ../rules/generations { Generation }
import ../rules/health { Ailment, examine }
import ../rules/names { name_of }
import ../rules/trials { Course }
import ./dog_labels { FarmBlood, standing }
import ./stage { Stage }
import ./trial { Attempt }
import ./vet { Report }

pub view Ring(show: Generation, dog: Dog, ghost: Dog?, on.choose: Entry) {
  var asked_about: Ailment? = none
  var course: Course? = none

  // Each press of a course's button starts it afresh.
  var attempts = 0

  live troubles = examine(dog.body)
  live measured =
    (@troubles.first_where(it => it.ailment == @asked_about) else @troubles.first())?.ailment

  fn begin(chosen: Course) {
    @course = chosen
    @attempts += 1
  }

  fn measure(ailment: Ailment) {
    @asked_about = ailment
    @course = none
  }

  <section class="panel ring era-{show.number / generations_per_ride}" aria-label="The ring">
    <Lineup show={show} chosen={dog.id.entry} on.choose={on.choose(value)}/>
    <header>
      <hgroup>
        <h2 id="in-the-ring" tabindex="-1">{name_of(dog.id)}</h2>
        <p class="hint">{standing(show, dog)}</p>
        <FarmBlood dog={dog}/>
      </hgroup>
      <div class="segmented" role="group" aria-label="What to watch">
        <button aria-pressed={@course is none} on.click={@course = none}>"Stand"</button>
        for choice in Course.all {
          <button aria-pressed={@course == choice} on.click={begin(choice)}>
            {choice.invitation}
          </button>
        }
      </div>
    </header>
    <div class="arena">
      if @course is some(course) {
        <Attempt key={(dog.id.entry, @attempts)} course={course} dog={dog} ghost={ghost}/>
      } else {
        <Stage dog={dog} measured={@measured}/>
      }
    </div>
    <Report
      troubles={@troubles}
      measured={if @course is none { @measured } else { none }}
      on.measure={measure(value)}
    />
  </section>
}

view Lineup(show: Generation, chosen: Entry, on.choose: Entry) {
  live room = show.dogs.map(room_for).max()

  <ol class="lineup" aria-label="This year's dogs, best first">
    for dog in show.ranking() {
      place = show.place(dog)
      <li>
        <button
          class="plain"
          aria-pressed={dog.id.entry == chosen}
          on.click={on.choose(dog.id.entry)}
        >
          <span class="place place-{place}">{place}</span>
          <Likeness dog={dog} room={@room}/>
          <span class="name">{name_of(dog.id)}</span>
          <FarmBlood dog={dog}/>
        </button>
      </li>
    }
  </ol>
}
