import ../rules/traits { Level, Traits, ordinary }

test "a skeleton, once it's scaled, has the lengths that the vet measures" {
  toy = Skeleton(ordinary().changing(:size, 0))
  expect (toy.legs * toy.scale).is_near(128.0, 0.001)
  expect (toy.muzzle * toy.scale).is_near(50.0, 0.001)
  expect Skeleton(ordinary()).withers().y == -488.0 and Skeleton(ordinary()).croup().y == -463.0
}

test "any body can be drawn, at any point in its stride" (levels: [Level; 16], step: u8) {
  bones = Skeleton(Traits.from(trait => levels[Int(trait)]))
  gait = Gait { phase: F64(step) / 256.0, swing: 1.0 }
  for path in [
    torso.trunk(bones),
    torso.near_legs(bones, gait),
    torso.tail(bones),
    torso.collar(bones),
  ] {
    expect path.starts_with("M") and not path.lower_ascii().contains("nan")
  }
}

test "fur goes from cream to chocolate" {
  expect fur_color(0.0) == fur_colors[0] and fur_color(1.0) == fur_colors[3]
  expect fur_color(0.5) == Color { hue: 29.0, saturation: 67.0, lightness: 57.0 }
}
