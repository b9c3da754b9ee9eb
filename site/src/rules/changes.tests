import ./helpers { book_of, standard_of }
import ./traits { ordinary }

fn explained(after: Traits, clauses: [Phrase]) -> List<(Trait, Reason)> {
  changes(ordinary(), after, standard_of(clauses)).map(change => (change.trait, change.reason))
}

test "a change is rewarded, dragged along or unasked for, and the largest comes first" {
  after = ordinary().changing(:muzzle, 280).changing(:eyes, 400).changing(:neck, 400)
  expect explained(after, [:shorter_nose, :merry_tail])
    == [(:muzzle, :rewarded([:shorter_nose])), (:neck, :unasked), (:eyes, :dragged(:muzzle))]
}

test "a trait that went against its link wasn't dragged by it" {
  after = ordinary().changing(:muzzle, 280).changing(:eyes, 200)
  expect explained(after, [:shorter_nose])[1] == (:eyes, :unasked)
}

test "of two rewarded traits that pull the same way, the harder pull is named" {
  // The nose pulls the skin by 26% of its move, and the ears by 20% of theirs.
  after = ordinary().changing(:skin, 200).changing(:muzzle, 380)
  clauses: List<Phrase> = [:shorter_nose, :framing_ears]
  expect explained(after.changing(:ears, 379), clauses).has((:skin, :dragged(:muzzle)))
  expect explained(after.changing(:ears, 381), clauses).has((:skin, :dragged(:ears)))
}

test "a trait that nobody rewarded drags nothing" {
  after = ordinary().changing(:muzzle, 280).changing(:eyes, 400)
  expect explained(after, [:merry_tail]) == [(:muzzle, :unasked), (:eyes, :unasked)]
}

test "a small change isn't worth a mention" {
  expect explained(ordinary().changing(:muzzle, 430), [:shorter_nose]) == []
  expect explained(ordinary().changing(:muzzle, 429), [:shorter_nose]).size == 1
}

fn moderated(before: Traits, after: Traits) -> List<(Trait, Reason)> {
  changes(before, after, standard_of([:no_excess])).map(change => (change.trait, change.reason))
}

test "a trait that passes its ordinary level is only rewarded if it ends nearer" {
  (before, credited) = (ordinary().changing(:neck, 350), Reason.rewarded([:no_excess]))
  expect moderated(before, before.changing(:neck, 151)) == [(:neck, credited)]
  expect moderated(before, before.changing(:neck, 150)) == [(:neck, :unasked)]
}

test "a step back is rewarded even while “nothing to excess” gives the breed no marks" {
  before = Traits.from(_ => 1000)
  after = before.changing(:neck, 900)
  expect mark(:no_excess, after) == 0
  expect moderated(before, after) == [(:neck, :rewarded([:no_excess]))]
}

test "a trait that came nearer the ordinary drags a linked one, even if it isn't listed itself" {
  before = ordinary().changing(:muzzle, 280)
  after = before.changing(:eyes, 200)
  expect moderated(before, after.changing(:muzzle, 320)) == [(:eyes, :dragged(:muzzle))]
  expect moderated(before, after) == [(:eyes, :unasked)]
}

test "new farm blood is named for each unrewarded change toward the ordinary, and for no other" {
  before =
    ordinary().changing(:muzzle, 100).changing(:eyes, 500).changing(:coat, 400).changing(:neck, 350)
  after = ordinary().changing(:neck, 150).changing(:skull, 260)
  standard = standard_of([:noble_muzzle])
  reasons = changes(before, after, standard, has_new_blood: true).map(it => (it.trait, it.reason))

  // The neck ends just as far from the ordinary as it began, and the head farther.
  expect reasons == [
    (:muzzle, :rewarded([:noble_muzzle])),
    (:coat, :came_in),
    (:eyes, :came_in),
    (:neck, :unasked),
    (:skull, :dragged(:muzzle)),
  ]
  expect changes(before, after, standard)[1..3].map(it => it.reason)
    == [:unasked, :dragged(:muzzle)]
}

// These go by the tape, so a listed change can gain them a few tenths of a mark, or only rounding.
const measured: List<Phrase> = [:legs_in_proportion, :easy_breath, :sound_gait]

// A phrase that spreads its marks over several traits gives little for any one of them.
test "a phrase is named for the smallest listed change that it gives marks for" {
  (phrase, trait) = (each(Phrase.all.filter(it => not measured.has(it))), each(Trait.all))
  standard = standard_of([phrase])
  step = 3 * trait.spread / 2
  for level in [trait.ordinary - step, trait.ordinary + step] {
    strayed = ordinary().changing(trait, level)
    for (before, after) in [(ordinary(), strayed), (strayed, ordinary())] {
      is_better = mark(phrase, after) > mark(phrase, before)
      expect changes(before, after, standard).map(change => change.reason)
        == [if is_better { :rewarded([phrase]) } else { :unasked }]
    }
  }
}

test "a phrase that goes by the tape is named for a gain of 1.5 marks, and not for less" {
  (phrase, trait) = (each(measured), each(Trait.all))
  standard = standard_of([phrase])
  for level in 0..=1000 {
    before = ordinary().changing(trait, level)
    is_named = mark(phrase, ordinary()) - mark(phrase, before) >= 15
    for change in changes(before, ordinary(), standard) {
      expect change.reason == if is_named { :rewarded([phrase]) } else { :unasked }
    }
  }
}

test "the typical dog is the average of its generation" {
  show = book_of([:shorter_nose], [none]).at(0)
  total = show.dogs.sum(dog => dog.body.level(:legs))
  expect total - 24 < 24 * typical(show).level(:legs) <= total
}

expect describe(:muzzle, 480, 280) == "shorter nose" and describe(:slope, 100, 300) == "lower hips"
