import ./traits { ordinary }

fn ailments(body: Traits) -> List<Ailment> { examine(body).map(trouble => trouble.ailment) }

test "an ordinary dog is sound" { expect examine(ordinary()).is_empty() }

test "a flat face is reported with the muzzle and the skull that caused it" {
  pug = ordinary().changing(:muzzle, 100)
  expect examine(pug) == [Trouble { ailment: :flat_face, part: 29, whole: 170, percent: 17 }]
  expect worst_strain(pug, :breathing) == 575 and worst_strain(pug, :walking) == 0
}

test "a proportion that's exactly at its limit is sound" {
  expect proportion(ordinary().changing(:muzzle, 284), :flat_face) == 40
  expect ailments(ordinary().changing(:muzzle, 284)) == []
  expect ailments(ordinary().changing(:muzzle, 283)) == [:flat_face]
}

test "each exaggeration brings the ailments that one would expect" {
  dog = ordinary()
  expect ailments(dog.changing(:skin, 1000)) == [:smothered]
  expect ailments(dog.changing(:neck, 1000)) == [:long_throat]
  expect ailments(dog.changing(:chest, 50).changing(:neck, 100)) == [:narrow_chest]
  expect ailments(dog.changing(:back, 1000).changing(:chest, 600)) == [:long_spine]
  expect ailments(dog.changing(:legs, 250).changing(:chest, 900)) == [:low_belly]
  expect ailments(dog.changing(:legs, 1000)) == [:stilts]
  expect ailments(dog.changing(:slope, 800)) == [:low_hips]
  expect ailments(dog.changing(:skull, 700).changing(:back, 200)) == [:top_heavy]
  expect ailments(dog.changing(:ears, 1000)) == [:ears_underfoot]
  expect ailments(dog.changing(:coat, 800)) == [:coat_underfoot]
  expect ailments(dog.changing(:size, 0)) == [:too_small]
}

test "nobody treads on ears that stand up" {
  expect ailments(ordinary().changing(:ears, 1000).changing(:lift, 900)) == []
}
