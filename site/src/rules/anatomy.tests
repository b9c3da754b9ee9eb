import ./traits { ordinary }

test "an ordinary dog's measurements" {
  parts: List<Part> = [:muzzle, :skull, :legs, :chest, :shoulder, :hip, :back]
  expect parts.map(part => measure(ordinary(), part)) == [109, 170, 280, 208, 488, 463, 534]
}

test "a smaller dog is smaller all over, but the stairs stay the same" {
  toy = ordinary().changing(:size, 0)
  expect measure(toy, :legs) == 128 and measure(toy, :muzzle) == 50
  expect measure(toy, :stair) == 150
}

test "ears that stand up don't hang" {
  expect measure(ordinary().changing(:lift, 619), :ear_drop) == 145
  expect measure(ordinary().changing(:lift, 620), :ear_drop) == 0
}

expect centimeters(109) == "10.9\u{a0}cm"
expect centimeters(3) == "0.3\u{a0}cm"
