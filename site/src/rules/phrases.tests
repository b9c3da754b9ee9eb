import ./traits { ordinary }

// Which way each trait has to move for an ordinary dog to gain marks.
fn rewarded(phrase: Phrase) -> Text {
  usual = mark(phrase, ordinary())
  Trait.all
    .filter_map(trait => {
      if mark(phrase, ordinary().changing(trait, trait.ordinary + 60)) > usual {
        return "+{trait.name}"
      }

      if mark(phrase, ordinary().changing(trait, trait.ordinary - 60)) > usual {
        return "-{trait.name}"
      }

      none
    })
    .join(" ")
}

test "each plain phrase rewards what its reading says, and nothing else" {
  plain = Phrase.all.filter(phrase => phrase.topic != :health and phrase != :legs_in_proportion)
  expect plain.map(rewarded) == [
    "-muzzle", "+muzzle", "+skull", "+eyes", "+skin", "+ears -lift", "+ears +lift",
    "+back -slope", "-back", "+chest", "-chest", "+neck", "-size", "+size",
    "+legs", "-legs", "+slope", "+coat", "+curl", "+spots", "+shade",
  ]
}

test "legs are in proportion to the nose" {
  // An ordinary leg is 280 mm, and two and a half noses are 272.5.
  expect mark(:legs_in_proportion, ordinary()) == 985
  pug = ordinary().changing(:muzzle, 100)
  expect mark(:legs_in_proportion, pug) == 585
  expect mark(:legs_in_proportion, pug.changing(:legs, 34)) == 999
}

test "the vet's phrases give an ordinary dog full marks" (phrase: Phrase) {
  if phrase.topic == :health { expect mark(phrase, ordinary()) == full_marks }
}

test "the vet's phrases each mind their own business" {
  pug = ordinary().changing(:muzzle, 100)
  giraffe = ordinary().changing(:legs, 1000)
  expect mark(:easy_breath, pug) == 607 and mark(:sound_gait, pug) == full_marks
  expect mark(:sound_gait, giraffe) == 768 and mark(:easy_breath, giraffe) == full_marks
  expect mark(:no_excess, pug) == 937
}
