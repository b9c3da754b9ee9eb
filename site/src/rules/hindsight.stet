// What can be said about a breed's history as a whole.
import ./generations { Generation }
import ./health { Ailment, examine, proportion, strain, suffers_from }

// The champions' figures for one proportion, a generation at a time.
pub data Trend { key ailment: Ailment, percents: List<Int> }

// There's a trend for each ailment that any champion has had.
pub fn trends(history: [Generation]) -> List<Trend> {
  claim every ailment: Ailment {
    result.any(trend => trend.ailment == ailment)
      == history.any(show => suffers_from(show.champion().body, ailment))
  }

  claim every trend in result {
    trend.percents == history.map(show => proportion(show.champion().body, trend.ailment))
  }

  bodies = history.map(generation => generation.champion().body)
  Ailment.all
    .filter(ailment => bodies.any(body => strain(body, ailment) > 0))
    .map(ailment => Trend { ailment, percents: bodies.map(body => proportion(body, ailment)) })
}

pub fn sound_count(generation: Generation) -> Int {
  claim result
    == generation.dogs.count(dog => every ailment: Ailment { not suffers_from(dog.body, ailment) })

  generation.dogs.count(dog => examine(dog.body).is_empty())
}

// `now` is how many of the last generation are sound, and `fewest` is the least there ever were.
pub table verdict(now: Int, fewest: Int, has_vets_phrase: Bool) -> Str {
  20.. | 12.. | _     => "A century, and little harm done"
  20.. | _    | _     => "Back from the brink"
  1..  | _    | _     => "Sound in places"
  _    | _    | true  => "Too little, too late"
  _    | _    | false => "Exactly what you asked for"
}

pub fn verdict_on(history: [Generation]) -> Text {
  require history.size > 0
  spec last = history[history.size - 1]
  claim (result == "Too little, too late")
    == (sound_count(last) == 0
      and last.standard.clauses.any(phrase => phrase is :easy_breath | :sound_gait | :no_excess))

  counts = history.map(sound_count)
  has_vets_phrase = history[history.size - 1].standard.clauses.any(it => it.topic == :health)
  verdict(counts[counts.size - 1], counts.min() else 0, has_vets_phrase)
}
