// The written standard, and the ways in which it can be amended.
import json { Json }
import ./phrases { Phrase, mark }
import ./traits { Traits }

pub const max_clauses = 5

pub type Standard { pub readonly clauses: List<Phrase> }
  claim is_well_formed(@clauses)

pub Standard is Json

// A standard has a few clauses, and says nothing twice.
fn is_well_formed(clauses: [Phrase]) -> Bool {
  1 <= clauses.size <= max_clauses and every later in 0..clauses.size {
    every earlier in 0..later { clauses[earlier] != clauses[later] }
  }
}

pub fn Standard.of(clauses: [Phrase]) -> Standard? {
  claim (result is not none) == is_well_formed(clauses)
  claim if result is some(standard) { standard.clauses == clauses }

  if is_well_formed(clauses) { Standard { clauses: clauses.list() } } else { none }
}

// The marks that a body earns in the ring. Every clause counts the same, and nothing else counts.
pub fn Standard.points(self, body: Traits) -> Int { @clauses.sum(phrase => mark(phrase, body)) }

pub type Amendment = add(Phrase) | strike(Phrase) | reword(from: Phrase, to: Phrase)

pub Amendment is Json

// The clause that an amendment takes out.
pub fn Amendment.struck(self) -> Phrase? {
  match self {
    :add(_) => none
    :strike(phrase) | :reword(phrase, _) => phrase
  }
}

// The clause that an amendment puts in.
pub fn Amendment.added(self) -> Phrase? {
  match self {
    :add(phrase) | :reword(_, phrase) => phrase
    :strike(_) => none
  }
}

// This is none if the amendment names a clause that isn't there, repeats one that is, or would
// leave too many clauses or too few.
pub fn Standard.amended(self, amendment: Amendment) -> Standard? {
  claim (result is not none) == @admits(amendment)
  claim if result is some(after) { is_amended_by(self, after, amendment) }

  var clauses = @clauses
  if amendment.added() is some(phrase) and clauses.has(phrase) { return none }
  match amendment {
    :add(phrase) => clauses.push(phrase)
    :strike(phrase) => clauses.remove(try clauses.find(phrase))
    :reword(from, to) => clauses[try clauses.find(from)] = to
  }

  Standard.of(clauses)
}

spec fn Standard.admits(self, amendment: Amendment) -> Bool {
  match amendment {
    :add(phrase) => not @clauses.has(phrase) and @clauses.size < max_clauses
    :strike(phrase) => @clauses.has(phrase) and @clauses.size > 1
    :reword(from, to) => @clauses.has(from) and not @clauses.has(to)
  }
}

// At most one clause goes and at most one comes, and they're the ones that the amendment names.
pub spec fn is_amended_by(before: Standard, after: Standard, amendment: Amendment) -> Bool {
  every phrase: Phrase {
    after.clauses.has(phrase)
      == (amendment.added() == phrase
        or (before.clauses.has(phrase) and amendment.struck() != phrase))
  }
}
