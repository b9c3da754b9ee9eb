import ./helpers { book_of, century_of, classic, no_excess_in_1965 }
import ./standard { Amendment }
import ./traits { Level, ordinary }

fn nose(level: Level) -> Traits { ordinary().changing(:muzzle, level) }

test "there's a portrait of every fifth champion" {
  book = century_of(classic)
  sitters = portraits(book.generations).map(portrait => portrait.dog)
  expect sitters.size == 11 and sitters[3] == book.generations[15].champion()
}

test "exaggerations are the large departures, with the greatest first" {
  body = nose(230).changing(:back, 900).changing(:legs, 201)
  expect exaggerations(body, ordinary()) == ["longer back", "shorter nose"]
}

test "a trait recedes while it comes back from an exaggeration" {
  expect is_receding(:muzzle, nose(250), ordinary(), [nose(480), nose(100), nose(180)])
  expect not is_receding(:muzzle, nose(249), ordinary(), [nose(480), nose(100), nose(180)])
  expect not is_receding(:muzzle, nose(480), ordinary(), [nose(100), nose(480)])
  expect not is_receding(:muzzle, nose(480), ordinary(), [nose(480), nose(240)])
  expect is_receding(:muzzle, nose(380), ordinary(), [nose(230), nose(346)])
  expect is_receding(:muzzle, nose(380), ordinary(), [nose(230), nose(379)])
  expect is_receding(:muzzle, nose(414), ordinary(), [nose(230), nose(380)])
  expect not is_receding(:muzzle, nose(413), ordinary(), [nose(230), nose(380)])
}

test "a flat face is recorded as it comes, and its cure as it goes" {
  book = book_of([:shorter_nose], no_excess_in_1965)
  gallery = portraits(book.generations)
  flat = gallery.map(it => it.troubles.any(trouble => trouble.ailment == :flat_face))
  last_flat = flat.find_last(true) else panic("no flat face")
  expect gallery[4].exaggerations[0] == "shorter nose" and flat[4]
  expect gallery.find_where(it => it.cured.has(:flat_face)) == last_flat + 1
  expect gallery.count(it => it.cured.has(:flat_face)) == 1
}

test "each plaque compares its sitter's body with the foundation stock's" (seed: u32) {
  amendments: List<Amendment?> = [
    none, none, :reword(:shorter_nose, :no_excess), :strike(:level_back), none,
  ]
  history = book_of(classic, amendments, seed: seed).generations
  gallery = portraits(history)
  for trait in Trait.all {
    original = history[0].dogs.sum(dog => dog.body.level(trait)) / 24
    var worst = 0, previous = 0
    for hung in gallery {
      moved = hung.dog.body.level(trait) - original
      expect hung.exaggerations.has("{trait.more} {trait.label}") == (moved >= 250)
      expect hung.exaggerations.has("{trait.less} {trait.label}") == (moved <= -250)
      now = moved.abs()
      expect hung.receding.has(trait)
        == (worst >= 250
          and worst - now >= 150
          and (worst - previous < 150 or previous - now >= trait.spread))
      (worst, previous) = (max(worst, now), now)
    }
  }
}

// `distances` has each plaque's distance from the foundation stock, and `named` says which of them
// call the trait less extreme.
fn expect_recoveries_recorded(distances: [Int], named: [Bool]) {
  for decade in 1..distances.size {
    worst = distances[..decade].max() else 0
    since = (distances[..decade].find_last(worst) else 0) + 1
    has_recovered = worst >= 250 and distances[decade] <= worst - 150
    if has_recovered { expect named[since..=decade].has(true) }
    if named[decade] {
      expect has_recovered and distances[decade] < distances[decade - 1]
    }
  }
}

type Step = Int where -60 <= it <= 160

test "an exaggeration that comes back is recorded, at whatever pace, and no other" (
  steps: [Step; 10],
) {
  var noses = List.filled(1, nose(30))
  for step in steps {
    noses.push(nose((noses[noses.size - 1].level(:muzzle) + step).clamp(0, 1000)))
  }

  expect_recoveries_recorded(
    noses.map(body => body.excess(:muzzle)),
    List.filled_by(noses.size, i => is_receding(:muzzle, noses[i], ordinary(), noses[..i])),
  )
}

test "every recovery of a real breed is on a plaque" (seed: u32) {
  amendments: List<Amendment?> = [
    none, none, :reword(:shorter_nose, :no_excess), :strike(:level_back), none,
  ]
  history = book_of(classic, amendments, seed: seed).generations
  gallery = portraits(history)
  for trait in Trait.all {
    original = typical(history[0]).level(trait)
    expect_recoveries_recorded(
      gallery.map(hung => (hung.dog.body.level(trait) - original).abs()),
      gallery.map(hung => hung.receding.has(trait)),
    )
  }
}
