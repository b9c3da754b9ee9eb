test "ordinary genes build an ordinary dog" { expect express(ordinary()) == ordinary() }

test "a gene for a short nose drags the eyes, the skin, the head and the tail along" {
  body = express(ordinary().changing(:muzzle, 80))
  moved = Trait.all.filter(trait => body.level(trait) != trait.ordinary)
  expect moved.map(trait => (trait, body.level(trait)))
    == [(:muzzle, 80), (:skull, 430), (:eyes, 404), (:skin, 204), (:curl, 330)]
}

test "a link pulls both ways" {
  expect express(ordinary().changing(:eyes, 800)).level(:muzzle) == 350
}

test "a trait that's dragged past its end stops there" {
  expect express(ordinary().changing(:muzzle, 1000)).level(:skin) == 0
}
