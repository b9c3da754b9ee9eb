// Where a dog and its ball are, at each point of a course.
import math { pi }
import ../rules/anatomy { stair_height }
import ../rules/trials { Course, Trial, meters_per_stretch, stages }
import ./geometry { Frame, Point, point }
import ./hall { headroom, stage_frame }
import ./skeleton { Skeleton }

const tread = 300.0
const rise = F64(stair_height)
const last_stage = F64(stages)
const stretch = F64(meters_per_stretch) * 1000.0
const throw_length = stretch * last_stage / 2.0
const flight_time = 1200.0

pub const ball_radius = 36.0

// The size of a remark's letters, as a share of the picture's height.
pub const remark_size = 0.06

// `at` is the spot on the ground below the middle of the dog, and `tilt` lifts its front, in
// degrees.
pub data Position { at: Point, tilt: F64 = 0.0, is_homeward: Bool = false, strides: F64 }

pub fn position(course: Course, dog: Skeleton, progress: F64) -> Position {
  match course {
    :stairs => on_stairs(dog, progress)
    :fetch => after_ball(dog, progress)
  }
}

// A stage puts the forepaws on the next stair, and the last one brings up the rest of the dog.
fn on_stairs(dog: Skeleton, progress: F64) -> Position {
  span = 0.75 * dog.back * dog.scale
  front = (progress - 0.5) * tread + max(0.0, progress + 1.0 - last_stage) * span
  climb = footing(front) - footing(front - 0.9 * span)
  tilt = min(0.7, climb / span).asin()
  Position {
    at: point(front - span / 2.0 * tilt.cos(), span / 2.0 * tilt.sin() - footing(front)),
    tilt: tilt.to_degrees(),
    strides: 2.0 * front / stride(dog),
  }
}

// How high a paw is. It rises just before each stair, so that it never goes through one.
fn footing(x: F64) -> F64 {
  stair = (x / tread + 0.45).clamp(0.0, last_stage - 0.01)
  lift = min(1.0, (stair - stair.floor()) / 0.45)
  rise * (stair.floor() + (1.0 - (pi * lift).cos()) / 2.0)
}

fn after_ball(dog: Skeleton, progress: F64) -> Position {
  run = progress * stretch
  Position {
    at: point(min(run, 2.0 * throw_length - run), 0.0),
    is_homeward: run > throw_length,
    strides: run / stride(dog),
  }
}

fn stride(dog: Skeleton) -> F64 { (2.6 * dog.legs + 260.0) * dog.scale }

// The camera follows the dog, but not its hops.
fn camera_target(course: Course, position: Position) -> Point {
  if course == :fetch { return position.at.plus(150.0, -20.0) }
  climbed = rise * (position.at.x / tread + 0.2).clamp(0.0, last_stage)
  point(position.at.x + 150.0, 40.0 - climbed)
}

// What the camera shows, in a picture of this height.
pub fn picture(course: Course, position: Position, height: F64) -> Frame {
  target = camera_target(course, position)
  stage_frame(target.x, height, floor: target.y)
}

// A picture has room for the dog, and for its remarks wherever it stops for breath or gives up.
pub fn picture_height(dog: Skeleton, trial: Trial) -> F64 {
  var height = max(max(1.5 * dog.bounds().height, 0.9 * dog.bounds().width), 1150.0)
  for stage in if trial.is_finished() { trial.rests } else { trial.rests + [trial.reached] } {
    place = position(trial.course, dog, F64(stage))
    above_floor = camera_target(trial.course, place).y - place.at.y - remark_y(dog, place)

    // The letters grow with the picture, so they take a fixed share of it.
    height = max(height, above_floor / (headroom - 1.3 * remark_size))
  }

  height
}

// Where the line of a remark is, measured from the ground below the dog.
pub fn remark_y(dog: Skeleton, position: Position) -> F64 {
  dog.bounds().top - 30.0 - 5.0 * position.tilt
}

// The ball bounces to a stop just under where the dog's nose will be.
pub fn ball(dog: Skeleton, elapsed: F64) -> Point {
  flown = min(1.0, elapsed / flight_time)
  distance = (throw_length + nose_reach(dog)) * flown * (2.0 - flown)
  point(distance, -ball_radius - 900.0 * (1.0 - flown) * (2.5 * pi * flown).cos().abs())
}

fn nose_reach(dog: Skeleton) -> F64 { dog.bounds().left + dog.bounds().width }

// The staircase, with a bowl at the top that's just beyond the dog's nose.
pub view Stairs(dog: Skeleton) {
  top = -rise * last_stage
  bowl = position(:stairs, dog, last_stage).at.x + nose_reach(dog) + 90.0
  outline = "M0 30V0" + "v{-rise}h{tread}".repeat(stages)

  <g class="stairs">
    <path class="wood" d="{outline}H12000V30Z"/>
    <path class="runner" d="{outline}H12000" transform="translate(10 10)"/>
    <g transform="translate({bowl} {top})">
      <path class="biscuits" d="M-70-60a36 36 0 0 1 50-34a36 36 0 0 1 56 4a30 30 0 0 1 34 30Z"/>
      <path class="bowl" d="M-110 0-88-66H88L110 0Z"/>
    </g>
  </g>
}
