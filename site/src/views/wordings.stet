// A stop's decisions in words, which are the same wherever they're given.
import ../rules/dogs { DogId }
import ../rules/names { name_of }
import ../rules/standard { Amendment }

pub fn amendment_wording(amendment: Amendment) -> Text {
  match amendment {
    :add(phrase) => "Add “{phrase.words}”."
    :strike(phrase) => "Strike out “{phrase.words}”."
    :reword(from, to) => "For “{from.words}”, read “{to.words}”."
  }
}

pub fn outcross_wording(farm_sire: DogId) -> Text {
  "Outcross to {name_of(farm_sire)}, a farm dog."
}
