// Which floor the player is on, and the ride from one to the next.
import ./rules/calendar { Floor, generations_per_ride }
import ./rules/club { Club }
import ./rules/dogs { Dog }
import ./rules/studbook { Studbook }
import ./state

// These match the animations in elevator.css.
const door_time = 700ms
const generation_time = 300ms

pub type Doors = closing | shut | opening

// `champions` are those of the years that go by, and `passing` is the one at the window.
pub data Journey { champions: List<Dog>, passing: Size = 0, doors: Doors = :closing }

pub var journey: Journey? = none
var is_hurried = false

// The champion at the window, unless another tab has taken it off the record during the ride.
pub live in_view: Dog? = if @journey is some(ride) and is_on_record(ride, state.book) {
  ride.champions[ride.passing]
} else {
  none
}

// An earlier floor that the player has gone back to look at.
var revisited: Floor? = none

pub live highest: Floor = state.book?.floor else 0
pub live floor: Floor = min(@revisited else @highest, @highest)

pub fn visit(chosen: Floor) {
  @revisited = if chosen < @highest { chosen } else { none }
}

pub fn hurry() { @is_hurried = true }

// Rides up to the last floor in this club's record. The record is saved once the doors have shut,
// so that the new floor is first seen when they open.
pub action ascend(arriving: Club) {
  skip if running

  book = arriving.studbook() else return
  champions = book.generations.last_items(generations_per_ride + 1).map(it => it.champion())
  @journey = Journey { champions }
  @is_hurried = false
  await sleep(door_time)

  // If another tab has ridden in the meantime, its history stands.
  if state.record_ride(arriving) {
    @revisited = none
    Window.scroll_to("top")
    await pass_the_years(champions)
  } else {
    state.say_overtaken("this ride was called off")
  }

  @journey = none

  // The button that began the ride has been left on the floor below.
  await next_draw()
  if state.book is not none { Window.focus("in-the-ring") }
}

fn pass_the_years(champions: [Dog]) {
  for passing in 0..champions.size {
    if @is_hurried or @in_view is none { break }
    @journey = Journey { champions, passing, doors: :shut }
    await sleep(generation_time)
  }

  @journey = Journey { champions, passing: champions.size - 1, doors: :opening }
  await sleep(door_time)
}

fn is_on_record(ride: Journey, recorded: Studbook?) -> Bool {
  champion = ride.champions[ride.passing]

  // A new club isn't recorded until the doors have shut on its first ride.
  book = recorded else return ride.doors == :closing and champion.id.generation == 0
  book.generations.get(champion.id.generation)?.champion() == champion
}
