import ./helpers { book_of }
import ./traits { ordinary }

fn explained(after: Traits, clauses: [Phrase]) -> List<(Trait, Reason)> {
  standard = Standard.of(clauses) else panic("not a standard")
  changes(ordinary(), after, standard).map(change => (change.trait, change.reason))
}

test "a change is rewarded, dragged along or unasked for, and the largest comes first" {
  after = ordinary().changing(:muzzle, 280).changing(:eyes, 400).changing(:neck, 400)
  expect explained(after, [:shorter_nose, :merry_tail])
    == [(:muzzle, :rewarded([:shorter_nose])), (:neck, :unasked), (:eyes, :dragged(:muzzle))]
}

test "a trait that went against its link wasn't dragged by it" {
  after = ordinary().changing(:muzzle, 280).changing(:eyes, 200)
  expect explained(after, [:shorter_nose])[1] == (:eyes, :unasked)
}

test "a trait that nobody rewarded drags nothing" {
  after = ordinary().changing(:muzzle, 280).changing(:eyes, 400)
  expect explained(after, [:merry_tail]) == [(:muzzle, :unasked), (:eyes, :unasked)]
}

test "a small change isn't worth a mention" {
  expect explained(ordinary().changing(:muzzle, 430), [:shorter_nose]) == []
  expect explained(ordinary().changing(:muzzle, 429), [:shorter_nose]).size == 1
}

test "the typical dog is the average of its generation" {
  show = book_of([:shorter_nose], []).at(0)
  total = show.dogs.sum(dog => dog.body.level(:legs))
  expect total - 24 < 24 * typical(show).level(:legs) <= total
}

expect describe(:muzzle, 480, 280) == "shorter nose" and describe(:slope, 100, 300) == "lower hips"
