// What's been written in the lobby, and isn't on record yet.
import json { Json }
import ./club { founding_topics }
import ./phrases { Phrase }
import ./standard { Standard }

// The name is just as it was typed.
pub type Draft { pub name: Text = "", pub readonly clauses: List<Phrase> = [] }
  claim could_be_drafted(@clauses)

pub Draft is Json

fn could_be_drafted(clauses: [Phrase]) -> Bool {
  (clauses.is_empty() or Standard.of(clauses) is not none)
    and clauses.all(phrase => founding_topics.has(phrase.topic))
}

pub fn Draft.new() -> Draft { Draft {} }

// Clauses that couldn't found a club, such as six of them, leave the draft as it was.
pub fn Draft.rewrite(edit self, clauses: [Phrase]) {
  claim @name == old @name
  claim @clauses == if could_be_drafted(clauses) { clauses } else { old @clauses }

  if could_be_drafted(clauses) { @clauses = clauses.list() }
}

pub fn Draft.toggle(edit self, phrase: Phrase) {
  others = @clauses.filter(other => other != phrase)
  @rewrite(if @clauses.has(phrase) { others } else { others + [phrase] })
}

// Begins a blank sheet, unless another tab has changed the clauses since they were signed.
pub fn Draft.file_away(edit self, signed: Standard) {
  if @clauses == signed.clauses { self = Draft() }
}
