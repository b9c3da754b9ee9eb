import ./helpers { standard_of }

fn drafted(clauses: [Phrase]) -> Draft {
  var draft = Draft { name: "Sofa Hound" }
  for phrase in clauses { draft.toggle(phrase) }
  draft
}

test "a draft has no room for a sixth clause, or for one of the vet's" {
  expect drafted(Phrase.all[..6]).clauses == Phrase.all[..5]
  expect drafted([:level_back, :no_excess]).clauses == [:level_back]
}

test "a draft is only filed away if it's the one that was signed" {
  signed = standard_of([:level_back])
  var same = drafted([:level_back]), changed = drafted([:level_back, :merry_tail])
  same.file_away(signed)
  changed.file_away(signed)
  expect same == Draft() and changed == drafted([:level_back, :merry_tail])
}

test "a saved draft is only read if the lobby could have made it" {
  expect json.try_decode<Draft>(`{"name": "Sofa Hound", "clauses": ["level_back"]}`)
    == drafted([:level_back])
  expect json.try_decode<Draft>(`{"clauses": ["level_back", "level_back"]}`) is none
  expect json.try_decode<Draft>(`{"clauses": ["no_excess"]}`) is none
}
