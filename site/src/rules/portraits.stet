// What the gallery records about the champion of every tenth year.
import ./changes { describe, typical }
import ./dogs { Dog }
import ./generations { Generation }
import ./health { Ailment, Trouble, examine, strain, suffers_from }
import ./traits { Trait, Traits }

pub const generations_per_portrait = 5

// A trait is exaggerated when it's this many levels from the foundation stock's.
const exaggerated_from = 250

// An exaggeration is receding once it has come back this far from its worst.
const receding_from = 150

// `exaggerations` are such as "shorter nose", with the greatest first. `cured` has the ailments
// that the sitter of the portrait before had, and this one hasn't.
pub data Portrait {
  dog: Dog,
  exaggerations: List<Text>,
  receding: List<Trait>,
  troubles: List<Trouble>,
  cured: List<Ailment>,
}

// `history` begins with the foundation stock.
pub fn portraits(history: [Generation]) -> List<Portrait> {
  require history.size > 0
  claim result.size == (history.size + 4) / 5
  claim every decade, hung in result {
    hung.dog == history[5 * decade].champion() and hung.troubles == examine(hung.dog.body)
  }

  claim result[0].cured.is_empty()
  claim every decade in 1..result.size { records_recoveries(result[decade - 1], result[decade]) }

  original = typical(history[0])
  var gallery = List<Portrait>()
  for number in 0..history.size by generations_per_portrait {
    gallery.push(portrait(history[number].champion(), original, gallery))
  }

  gallery
}

// The recoveries are just those troubles that the sitter before had, and this one hasn't.
spec fn records_recoveries(before: Portrait, after: Portrait) -> Bool {
  every ailment: Ailment {
    after.cured.has(ailment)
      == (suffers_from(before.dog.body, ailment) and not suffers_from(after.dog.body, ailment))
  }
}

fn portrait(dog: Dog, original: Traits, earlier: [Portrait]) -> Portrait {
  claim result.dog == dog and result.troubles == examine(dog.body)

  // The gallery never says that a dog has recovered from something that it has.
  claim every ailment in result.cured { not suffers_from(dog.body, ailment) }
  claim if earlier.last() is some(before) {
    if before.troubles == examine(before.dog.body) { records_recoveries(before, result) }
  } else {
    result.cured.is_empty()
  }

  past = earlier.map(it => it.dog.body)
  had = earlier.last()?.troubles else []
  Portrait {
    dog,
    exaggerations: exaggerations(dog.body, original),
    receding: Trait.all.filter(trait => is_receding(trait, dog.body, original, past)),
    troubles: examine(dog.body),
    cured: recoveries(had, dog.body),
  }
}

fn recoveries(had: [Trouble], body: Traits) -> List<Ailment> {
  claim every ailment: Ailment {
    result.has(ailment)
      == (had.any(trouble => trouble.ailment == ailment) and not suffers_from(body, ailment))
  }

  had.map(trouble => trouble.ailment).filter(ailment => strain(body, ailment) == 0)
}

fn departure(trait: Trait, body: Traits, original: Traits) -> Int {
  (body.level(trait) - original.level(trait)).abs()
}

fn exaggerations(body: Traits, original: Traits) -> List<Text> {
  Trait.all
    .filter(trait => departure(trait, body, original) >= exaggerated_from)
    .sorted_by(trait => -departure(trait, body, original))
    .map(trait => describe(trait, original.level(trait), body.level(trait)))
}

// A trait counts when it first gets far enough back, however slowly it came. After that it only
// counts for a decade in which it comes noticeably nearer, and not for ever.
fn is_receding(trait: Trait, body: Traits, original: Traits, past: [Traits]) -> Bool {
  before = departure(trait, past.last() else return false, original)
  worst = past.map(it => departure(trait, it, original)).max() else 0
  (now, far_enough) = (departure(trait, body, original), worst - receding_from)
  worst >= exaggerated_from
    and now <= far_enough
    and (before > far_enough or now <= before - trait.spread)
}
