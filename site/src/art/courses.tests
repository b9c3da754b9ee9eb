import ../rules/traits { ordinary }

fn farm_dog() -> Skeleton { Skeleton(ordinary()) }

test "after each stage, the forepaws are on that stair" {
  stair = each(0..=6)
  expect footing((F64(stair) - 0.5) * tread).is_near(150.0 * F64(stair), 0.001)
}

test "a climb begins and ends on the level" {
  (start, end) = (position(:stairs, farm_dog(), 0.0), position(:stairs, farm_dog(), 6.0))
  expect start.at.y == 0.0 and start.tilt == 0.0
  expect end.at.y == -900.0 and end.tilt == 0.0
}

test "a dog runs six meters out, and turns for home" {
  places = [0.0, 3.0, 4.0, 6.0].map(progress => position(:fetch, farm_dog(), progress))
  expect places.map(it => it.at.x) == [0.0, 6000.0, 4000.0, 0.0]
  expect places.map(it => it.is_homeward) == [false, false, true, true]
}
