// The vet's examination. An ailment is nothing but one proportion that has passed its limit, so no
// trouble can be found without the measurements that caused it.
import ./anatomy { Part, measure }
import ./traits { Traits }

pub table Function | label: Str {
  breathing        | "Breathing"
  walking          | "Walking"
}

pub type Side = at_least | at_most
pub type Percent = Int where 1 <= it <= 1000

// A dog is free of an ailment while `part` is at least, or at most, `limit` percent of `whole`.
pub table Ailment | function: Function | part: Part | side: Side | limit: Percent | whole: Part {
  flat_face       | :breathing         | :muzzle    | :at_least  | 40             | :skull
  smothered       | :breathing         | :fold      | :at_most   | 50             | :muzzle
  long_throat     | :breathing         | :neck      | :at_most   | 150            | :chest
  narrow_chest    | :breathing         | :chest     | :at_least  | 24             | :back
  long_spine      | :walking           | :back      | :at_most   | 320            | :legs
  low_belly       | :walking           | :legs      | :at_least  | 70             | :chest
  stilts          | :walking           | :legs      | :at_most   | 90             | :back
  low_hips        | :walking           | :hip       | :at_least  | 78             | :shoulder
  top_heavy       | :walking           | :skull     | :at_most   | 45             | :back
  ears_underfoot  | :walking           | :ear_drop  | :at_most   | 65             | :shoulder
  coat_underfoot  | :walking           | :coat      | :at_most   | 80             | :legs
  too_small       | :walking           | :legs      | :at_least  | 100            | :stair
}

pub table complaint(ailment: Ailment) -> Str {
  :flat_face      => "Snores while awake"
  :smothered      => "Skin folds over the nostrils"
  :long_throat    => "Wheezes through a long windpipe"
  :narrow_chest   => "No room for the lungs"
  :long_spine     => "An aching, sagging spine"
  :low_belly      => "Too much dog for the legs"
  :stilts         => "Wobbles as if on stilts"
  :low_hips       => "The hips give way"
  :top_heavy      => "Tips forward"
  :ears_underfoot => "Gets tangled in the ears"
  :coat_underfoot => "Trips over the coat"
  :too_small      => "Each stair is a cliff"
}

// An ailment that a dog has, with the two lengths that are to blame, in millimeters.
pub data Trouble { key ailment: Ailment, part: Int, whole: Int, percent: Int }

// One length as a percentage of the other, as the vet writes it down.
pub fn proportion(body: Traits, ailment: Ailment) -> Int {
  claim result >= 0

  measure(body, ailment.part) * 100 / measure(body, ailment.whole)
}

pub spec fn suffers_from(body: Traits, ailment: Ailment) -> Bool {
  percent = measure(body, ailment.part) * 100 / measure(body, ailment.whole)
  if ailment.side == :at_least { percent < ailment.limit } else { percent > ailment.limit }
}

pub fn examine(body: Traits) -> List<Trouble> {
  // Nothing is missed.
  claim every ailment: Ailment {
    if suffers_from(body, ailment) {
      any trouble in result { trouble.ailment == ailment }
    }
  }

  // Nothing is made up, and each trouble comes with this dog's own measurements.
  claim every trouble in result {
    suffers_from(body, trouble.ailment)
      and trouble.part == measure(body, trouble.ailment.part)
      and trouble.whole == measure(body, trouble.ailment.whole)
      and trouble.percent == trouble.part * 100 / trouble.whole
  }

  // Nothing is reported twice.
  claim every later in 0..result.size {
    every earlier in 0..later { result[earlier].ailment != result[later].ailment }
  }

  found = Ailment.all.filter(ailment => strain(body, ailment) > 0)
  prove every later in 0..found.size {
    every earlier in 0..later { found[earlier] != found[later] }
  }

  found.map(ailment => Trouble {
    ailment,
    part: measure(body, ailment.part),
    whole: measure(body, ailment.whole),
    percent: proportion(body, ailment),
  })
}

// How far a proportion is past its limit, from 0 for not at all, to 1000.
pub fn strain(body: Traits, ailment: Ailment) -> Int {
  claim 0 <= result <= 1000
  claim (result > 0) == suffers_from(body, ailment)

  overshoot(proportion(body, ailment), ailment.side, ailment.limit)
}

// How far a percentage is on the wrong side of a limit, in thousandths.
pub fn overshoot(percent: Int, side: Side, limit: Percent) -> Int {
  require percent >= 0
  claim 0 <= result <= 1000
  claim (result > 0) == if side == :at_least { percent < limit } else { percent > limit }

  match side {
    :at_least if percent < limit => 1000 - percent * 1000 / limit
    :at_most if percent > limit => 1000 - limit * 1000 / percent
    else => 0
  }
}

// The strain of the worst ailment that a dog has of this kind.
pub fn worst_strain(body: Traits, function: Function) -> Int {
  claim 0 <= result <= 1000
  claim (result > 0)
    == any ailment: Ailment { ailment.function == function and suffers_from(body, ailment) }

  var worst = 0
  for ailment in Ailment.all {
    if ailment.function == function { worst = max(worst, strain(body, ailment)) }
  }

  worst
}
