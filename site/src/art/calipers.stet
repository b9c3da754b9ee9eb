// The vet's measurements, drawn on the dog.
import ../rules/anatomy { Part, centimeters, measure }
import ../rules/health { Ailment }
import ./geometry { Point, line, point, toward }
import ./head { ear_root }
import ./skeleton { Skeleton, neck_angle }

type Side = above | below | left | right

// A caliper runs from `from` at the angle `heading`, for as long as the part measures.
data Placement { from: Point, heading: F64, label: Side }

const up = 90.0
const down = 270.0

fn placement(dog: Skeleton, part: Part) -> Placement {
  (head, radius) = (dog.head(), dog.head_radius)
  (from, heading, label): (Point, F64, Side) = match part {
    :skull => (head.plus(-radius, -radius - 26.0), 0.0, :above)
    :muzzle => (head.plus(radius, -radius - 26.0), 0.0, :right)
    :fold => (head.plus(-0.1 * radius, -0.75 * radius), up, :left)
    :ear | :ear_drop => (head + ear_root(dog).plus(-70.0, 0.0), down, :left)
    :neck => (head + toward(neck_angle + 90.0, radius), neck_angle + 180.0, :left)
    :legs => (point(dog.front() + 40.0, 0.0), up, :right)
    :chest => (point(dog.front() + 40.0, -dog.legs), up, :right)
    :shoulder => (point(dog.front() + 40.0, 0.0), up, :right)
    :back => (point(dog.rear(), 0.3 * dog.chest - dog.shoulder()), 0.0, :below)
    :hip => (point(dog.rear() - 30.0, 0.0), up, :left)
    :coat => (point(dog.rear() - 30.0, -max(dog.legs, dog.coat)), down, :left)
    :stair => (point(dog.rear() - 110.0, 0.0), up, :left)
  }

  Placement { from: from * dog.scale, heading, label }
}

// The two lengths behind an ailment. `letter` is the height of the labels.
pub view Calipers(dog: Skeleton, ailment: Ailment, letter: F64) {
  <Caliper dog={dog} part={ailment.whole} letter={letter}/>
  <Caliper dog={dog} part={ailment.part} letter={letter}/>
}

view Caliper(dog: Skeleton, part: Part, letter: F64) {
  Placement { from, heading, label } = placement(dog, part)
  length = measure(dog.body, part)
  to = from + toward(heading, F64(length))
  jaw = toward(heading + 90.0, 0.4 * letter)
  path = line(from, to) + line(from - jaw, from + jaw) + line(to - jaw, to + jaw)
  middle = from.between(to, 0.5)
  at = match label {
    :above => point(middle.x, min(from.y, to.y) - 0.7 * letter)
    :below => middle.plus(0.0, 1.3 * letter)
    :left => middle.plus(-0.8 * letter, 0.35 * letter)
    :right => point(to.x + 0.8 * letter, middle.y + 0.35 * letter)
  }

  <g class="caliper label-{label.name}">
    <path class="halo" d={path}/>
    <path d={path}/>
    <text x={at.x} y={at.y} font-size={letter} stroke-width={0.3 * letter}>
      "{part.label} {centimeters(length)}"
    </text>
  </g>
}
