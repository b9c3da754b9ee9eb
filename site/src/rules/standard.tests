import ./helpers { standard_of }
import ./traits { ordinary }

fn after(clauses: [Phrase], amendment: Amendment) -> List<Phrase>? {
  (try standard_of(clauses).amended(amendment)).clauses
}

test "a standard has one to five clauses, and none twice" {
  expect Standard.of([]) is none
  expect Standard.of(Phrase.all[..5]) is not none
  expect Standard.of(Phrase.all[..6]) is none
  expect Standard.of([:level_back, :merry_tail, :level_back]) is none
}

test "a dog's points are the sum of its marks" {
  expect standard_of([:shorter_nose, :level_back]).points(ordinary()) == 520 + 526
}

test "a clause can be added, struck out, or reworded in its place" {
  two: List<Phrase> = [:shorter_nose, :level_back]
  expect after(two, :add(:merry_tail)) == some([:shorter_nose, :level_back, :merry_tail])
  expect after(two, :strike(:shorter_nose)) == some([:level_back])
  expect after(two, :reword(:shorter_nose, :easy_breath)) == some([:easy_breath, :level_back])
}

test "an amendment that makes no sense is refused" {
  two: List<Phrase> = [:shorter_nose, :level_back]
  expect after(two, :add(:level_back)) is none
  expect after(two, :strike(:merry_tail)) is none
  expect after(two, :reword(:merry_tail, :imposing)) is none
  expect after(two, :reword(:shorter_nose, :level_back)) is none
  expect after(two, :reword(:level_back, :level_back)) is none
  expect after([:level_back], :strike(:level_back)) is none
  expect after(Phrase.all[..5], :add(:no_excess)) is none
}
