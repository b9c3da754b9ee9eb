import ../rules/traits { Level, Trait, Traits, ordinary }
import ../rules/trials { attempt }

fn ordinary_dog() -> Skeleton { Skeleton(ordinary()) }

test "after each stage, the forepaws are on that stair" {
  stair = each(0..=6)
  expect footing((F64(stair) - 0.5) * tread).is_near(150.0 * F64(stair), 0.001)
}

test "a climb begins and ends on the level" {
  (start, end) = (position(:stairs, ordinary_dog(), 0.0), position(:stairs, ordinary_dog(), 6.0))
  expect start.at.y == 0.0 and start.tilt == 0.0
  expect end.at.y == -900.0 and end.tilt == 0.0
}

test "a dog runs six meters out, and turns for home" {
  places = [0.0, 3.0, 4.0, 6.0].map(progress => position(:fetch, ordinary_dog(), progress))
  expect places.map(it => it.at.x) == [0.0, 6000.0, 4000.0, 0.0]
  expect places.map(it => it.is_homeward) == [false, false, true, true]
}

// With its halo, a remark is at most 1.2 letters high and 7 wide. A phone shows the whole height of
// the picture, and 1.45 times that much of its middle.
fn are_remarks_in_picture(course: Course, body: Traits) -> Bool {
  (dog, trial) = (Skeleton(body), attempt(course, body))
  height = picture_height(dog, trial)
  letter = remark_size * height
  for elapsed in 0..trial.time() + 500 by 500 {
    now = trial.after(F64(elapsed))
    if now.doing == :moving or (now.doing == :done and trial.is_finished()) { continue }
    place = position(course, dog, now.progress)
    frame = picture(course, place, height)
    line = place.at.y + remark_y(dog, place)
    off_center = (place.at.x - frame.left - frame.width / 2.0).abs()
    if line - 1.2 * letter < frame.top
        or line + 0.4 * letter > frame.top + frame.height
        or off_center + 3.5 * letter > 1.45 * height / 2.0 {
      return false
    }
  }

  true
}

test "any dog's remarks are inside the picture" (course: Course, levels: [Level; 16]) {
  expect are_remarks_in_picture(course, Traits.from(trait => levels[Int(trait)]))
}

test "remarks are inside the picture for every mix of the largest, ordinary and smallest parts" {
  course = each(Course.all)
  parts: List<Trait> = [:size, :legs, :back, :chest, :neck, :muzzle, :ears, :lift]
  for mix in 0..3.pow(parts.size) {
    body = Traits.from(trait => {
      place = parts.find(trait) else return trait.ordinary
      [0, trait.ordinary, 1000][mix / 3.pow(place) % 3]
    })

    expect are_remarks_in_picture(course, body)
  }
}
