// How the breed changed between two shows, and why.
import ./generations { Generation }
import ./phrases { Phrase, mark }
import ./standard { Standard }
import ./traits { Level, Trait, Traits, links }

// A smaller gain in marks than this may be nothing but rounding.
const least_gain = 15

pub type Reason = rewarded(List<Phrase>) | came_in | dragged(by: Trait) | unasked

pub data Change { key trait: Trait, from: Level, to: Level, reason: Reason }

// The average body of a generation.
pub fn typical(generation: Generation) -> Traits {
  dogs = generation.dogs
  Traits.from(trait => Level(dogs.sum(dog => dog.body.level(trait)) / dogs.size))
}

// The changes that a visitor would notice, largest first, under the standard that brought them
// about. With `has_new_blood`, an outcross came between the two, and some of its blood remains.
pub fn changes(
  before: Traits,
  after: Traits,
  standard: Standard,
  has_new_blood: Bool = false,
) -> List<Change> {
  // "Nothing to excess" is named for just the changes that it asks for. Only a rewarded change
  // names a clause, so none of those is called unasked for or dragged along.
  claim every change in result {
    change.reason.names(:no_excess)
      == (standard.clauses.has(:no_excess) and change.is_toward_ordinary())
  }

  // Any other clause in force is named just when the change gains it 1.5 marks.
  claim every change in result {
    every phrase: Phrase {
      phrase == :no_excess
        or change.reason.names(phrase)
          == (standard.clauses.has(phrase) and gain(phrase, change.trait, before, after) >= 15)
    }
  }

  // New farm blood gets just those changes toward the ordinary that no clause is named for.
  claim every change in result {
    (change.reason is :came_in)
      == (has_new_blood
        and change.is_toward_ordinary()
        and every phrase: Phrase { not change.reason.names(phrase) })
  }

  // Just those traits are listed that have moved by one and a half times their spread.
  claim every trait: Trait {
    result.any(change => change.trait == trait)
      == ((after.level(trait) - before.level(trait)).abs() >= 3 * trait.spread / 2)
  }

  // The levels that those claims go by are the breed's own.
  claim every change in result {
    change.from == before.level(change.trait) and change.to == after.level(change.trait)
  }

  noticed = Trait.all.filter(trait => shift(before, after, trait).abs() >= 3 * trait.spread / 2)
  noticed.sorted_by(trait => -shift(before, after, trait).abs()).map(trait => Change {
    trait,
    from: before.level(trait),
    to: after.level(trait),
    reason: reason_for(trait, before, after, standard, has_new_blood),
  })
}

spec fn Change.is_toward_ordinary(self) -> Bool {
  (@to - @trait.ordinary).abs() < (@from - @trait.ordinary).abs()
}

// What the breed would lose under a phrase, were this one trait put back as it was.
spec fn gain(phrase: Phrase, trait: Trait, before: Traits, after: Traits) -> Int {
  mark(phrase, after) - mark(phrase, after.changing(trait, before.level(trait)))
}

spec fn Reason.names(self, phrase: Phrase) -> Bool {
  self is :rewarded(phrases) and phrases.has(phrase)
}

fn shift(before: Traits, after: Traits, trait: Trait) -> Int {
  after.level(trait) - before.level(trait)
}

fn reason_for(
  trait: Trait,
  before: Traits,
  after: Traits,
  standard: Standard,
  has_new_blood: Bool,
) -> Reason {
  claim result.names(:no_excess)
    == (standard.clauses.has(:no_excess) and after.excess(trait) < before.excess(trait))
  claim every phrase: Phrase {
    phrase == :no_excess
      or result.names(phrase)
        == (standard.clauses.has(phrase) and gain(phrase, trait, before, after) >= 15)
  }

  claim (result is :came_in)
    == (has_new_blood
      and after.excess(trait) < before.excess(trait)
      and every phrase: Phrase { not result.names(phrase) })

  phrases = rewarding(trait, before, after, standard)
  if not phrases.is_empty() { return :rewarded(phrases) }
  if has_new_blood and after.excess(trait) < before.excess(trait) { return :came_in }

  // The leader is the rewarded trait that pulled hardest in the direction that this one went.
  var reason = Reason.unasked, hardest = 0
  for link in links {
    leader = link.partner(trait) else continue
    pull = shift(before, after, leader) * link.percent * shift(before, after, trait)
    if pull > hardest and not rewarding(leader, before, after, standard).is_empty() {
      (reason, hardest) = (:dragged(leader), pull)
    }
  }

  reason
}

// The clauses that get the credit for the change in one trait, in the standard's order.
fn rewarding(trait: Trait, before: Traits, after: Traits, standard: Standard) -> List<Phrase> {
  undone = after.changing(trait, before.level(trait))
  standard.clauses.filter(phrase => match phrase {
    // Its marks are spread over every trait and stop at zero, so they can hide a large change.
    :no_excess => after.excess(trait) < before.excess(trait)
    else => mark(phrase, after) - mark(phrase, undone) >= least_gain
  })
}

// Such as "shorter nose".
pub fn describe(trait: Trait, from: Level, to: Level) -> Text {
  "{if to < from { trait.less } else { trait.more }} {trait.label}"
}
