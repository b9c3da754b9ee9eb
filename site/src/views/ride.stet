// The inside of the elevator: its doors, its dial, and a window on the passing champions.
import widgets/dialog
import ../art/figure { Likeness, room_for }
import ../art/geometry { line, toward }
import ../elevator { Journey }
import ../rules/calendar {
  generation_at, generations_per_ride, last_generation, top_floor, year_at, year_of,
}

pub view Ride(journey: Journey) {
  live room = journey.champions.map(room_for).max()

  generation = journey.champions[journey.passing].id.generation

  <dialog.AlertDialog
    class="elevator doors-{journey.doors.name}"
    aria-label="In the elevator"
    on.close={elevator.hurry()}
  >
    <div class="door left"></div>
    <div class="door right"></div>
    <div class="fittings">
      <Dial generation={generation}/>
      if elevator.in_view is some(champion) {
        <div class="porthole"><Likeness dog={champion} room={@room}/></div>
        <p class="passing">"Champion of " <strong>{year_of(generation)}</strong></p>
      }
      <button class="ghost" on.click={elevator.hurry()}>"Skip ahead"</button>
    </div>
  </dialog.AlertDialog>
}

// The needle sweeps from the left to the right over the century.
fn needle_angle(generation: Int) -> F64 { 165.0 - 150.0 * F64(generation) / F64(last_generation) }

view Dial(generation: Int) {
  <svg class="dial" viewBox="-200 -200 400 216" aria-hidden="true">
    <path class="face" d="M-192 8V0A192 192 0 0 1 192 0V8Z"/>
    for tick in 0..=last_generation {
      is_floor = tick % generations_per_ride == 0
      angle = needle_angle(tick)
      <path
        class="tick"
        d={line(toward(angle, if is_floor { 112.0 } else { 122.0 }), toward(angle, 130.0))}
      />
    }
    for floor in 0..=top_floor {
      angle = needle_angle(generation_at(floor))
      <text y="-150" transform="rotate({90.0 - angle})">{year_at(floor)}</text>
    }
    <path class="needle" d="M-7 0L0-124L7 0Z" style.rotate="{90.0 - needle_angle(generation)}deg"/>
    <circle class="hub" r="14"/>
  </svg>
}
