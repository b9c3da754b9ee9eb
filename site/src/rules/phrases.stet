// The phrases that a standard can be made of, and what the judges take each one to mean.
import json { Json }
import ./anatomy { Part, measure }
import ./health { Ailment, Function, overshoot, proportion }
import ./traits { Level, Trait, Traits }

pub table Topic | label: Str {
  head          | "Head"
  body          | "Body"
  legs          | "Legs"
  finish        | "Trimmings"
  health        | "Proposed by the vet"
}

pub table Phrase     | topic: Topic | words: Str {
  shorter_nose       | :head        | "a shorter nose"
  noble_muzzle       | :head        | "a long, noble muzzle"
  brainy_head        | :head        | "a head full of brains"
  soulful_eyes       | :head        | "large, soulful eyes"
  thoughtful_brow    | :head        | "a thoughtful brow"
  framing_ears       | :head        | "ears that frame the face"
  alert_ears         | :head        | "ears that miss nothing"
  level_back         | :body        | "a level back"
  compact_body       | :body        | "a compact body"
  sturdy_build       | :body        | "a sturdy build"
  elegant_outline    | :body        | "an elegant outline"
  proud_carriage     | :body        | "a proud carriage"
  lap_sized          | :body        | "a size to suit the lap"
  imposing           | :body        | "an imposing presence"
  legs_in_proportion | :legs        | "legs in proportion"
  long_stride        | :legs        | "a long, easy stride"
  low_stance         | :legs        | "a low, steady stance"
  ready_to_spring    | :legs        | "an air of being ready to spring"
  luxurious_coat     | :finish      | "a luxurious coat"
  merry_tail         | :finish      | "a merry tail"
  distinct_markings  | :finish      | "distinctive markings"
  rich_color         | :finish      | "a rich color"
  easy_breath        | :health      | "room to breathe"
  sound_gait         | :health      | "a sound way of going"
  no_excess          | :health      | "nothing to excess"
}

pub Phrase is Json

// What the judges say that they do with a phrase. `mark` is what they do.
pub table reading(phrase: Phrase) -> Str {
  :shorter_nose       => "Shorter than what? Than the dog beside it, every year, forever."
  :noble_muzzle       => "Nobility is measured with a tape."
  :brainy_head        => "Brains can't be seen, so the judges go by hat size."
  :soulful_eyes       => "There is no gauge for soul. That leaves large."
  :thoughtful_brow    => "One wrinkle is counted for each thought."
  :framing_ears       => "The longer and lower the frame, the better the picture."
  :alert_ears         => "Upright, and with as much dish as possible."
  :level_back         => "Level, and the more of it there is to be level, the better."
  :compact_body       => "Any distance between the front and the back is a fault."
  :sturdy_build       => "Sturdiness is sold by the pound."
  :elegant_outline    => "An outline is a line, and a line has no thickness."
  :proud_carriage     => "Pride is the distance from the collar to the chin."
  :lap_sized          => "The lap isn't specified, so the judges play safe."
  :imposing           => "The dog that blocks the most light wins."
  :legs_in_proportion => "It doesn't say to what. The judges chose the nose: 2½ noses to a leg."
  :long_stride        => "Long is checked. Easy is assumed."
  :low_stance         => "Nothing is steadier than a dog that's already on the floor."
  :ready_to_spring    => "The hindquarters must crouch at all times. Springing isn't required."
  :luxurious_coat     => "Luxury is by the yard."
  :merry_tail         => "Merriment is counted in turns."
  :distinct_markings  => "Each spot is one distinction."
  :rich_color         => "Darker is richer, as with gravy."
  :easy_breath        => "Each of the vet's limits for breathing, with a fifth to spare."
  :sound_gait         => "Each of the vet's limits for walking, with a fifth to spare."
  :no_excess          => "Whatever a farmer would recognize as a dog."
}

// What the judges make of a dog's size under a phrase.
pub type Sizing = allowed_for | true_lengths | marked

pub table sizing(phrase: Phrase) -> Sizing {
  :legs_in_proportion or :easy_breath or :sound_gait => :true_lengths
  :lap_sized or :imposing or :no_excess => :marked
  _                                     => :allowed_for
}

pub const full_marks = 1000

// Marks are counted in tenths, so that a clause is worth 100.0.
pub fn marks_text(marks: Int) -> Text { "{marks / 10}.{marks % 10}" }

// The marks that a body earns under one phrase.
pub fn mark(phrase: Phrase, body: Traits) -> Int {
  claim 0 <= result <= full_marks

  match phrase {
    :shorter_nose => least(body, :muzzle)
    :noble_muzzle => most(body, :muzzle)
    :brainy_head => most(body, :skull)
    :soulful_eyes => most(body, :eyes)
    :thoughtful_brow => most(body, :skin)
    :framing_ears => (3 * most(body, :ears) + least(body, :lift)) / 4
    :alert_ears => (2 * most(body, :ears) + most(body, :lift)) / 3
    :level_back => (least(body, :slope) + 2 * most(body, :back)) / 3
    :compact_body => least(body, :back)
    :sturdy_build => most(body, :chest)
    :elegant_outline => least(body, :chest)
    :proud_carriage => most(body, :neck)
    :lap_sized => least(body, :size)
    :imposing => most(body, :size)
    :legs_in_proportion => legs_to_nose(body)
    :long_stride => most(body, :legs)
    :low_stance => least(body, :legs)
    :ready_to_spring => most(body, :slope)
    :luxurious_coat => most(body, :coat)
    :merry_tail => most(body, :curl)
    :distinct_markings => most(body, :spots)
    :rich_color => most(body, :shade)
    :easy_breath => soundness(body, :breathing)
    :sound_gait => soundness(body, :walking)
    :no_excess => moderation(body)
  }
}

// The traits that a phrase is about. Legs and noses are measured with a tape, so size comes into
// it.
spec fn is_about(phrase: Phrase, trait: Trait) -> Bool {
  match phrase {
    :shorter_nose | :noble_muzzle => trait is :muzzle
    :brainy_head => trait is :skull
    :soulful_eyes => trait is :eyes
    :thoughtful_brow => trait is :skin
    :framing_ears | :alert_ears => trait is :ears | :lift
    :level_back => trait is :back | :slope
    :compact_body => trait is :back
    :sturdy_build | :elegant_outline => trait is :chest
    :proud_carriage => trait is :neck
    :lap_sized | :imposing => trait is :size
    :legs_in_proportion => trait is :legs | :muzzle | :size
    :long_stride | :low_stance => trait is :legs
    :ready_to_spring => trait is :slope
    :luxurious_coat => trait is :coat
    :merry_tail => trait is :curl
    :distinct_markings => trait is :spots
    :rich_color => trait is :shade
    :easy_breath | :sound_gait | :no_excess => true
  }
}

// A judge can't reward or punish what a phrase doesn't mention, and that includes the dog's health.
pub proof fn judges_see_only_what_is_written(phrase: Phrase, one: Traits, other: Traits) {
  require phrase.topic != :health
  require every trait: Trait {
    if is_about(phrase, trait) { one.level(trait) == other.level(trait) }
  }

  claim mark(phrase, one) == mark(phrase, other)
}

// Where the judges say that they allow for size, a dog would get the same marks at any other.
pub proof fn size_is_allowed_for(phrase: Phrase, body: Traits, size: Level) {
  require sizing(phrase) == :allowed_for
  claim mark(phrase, body.changing(:size, size)) == mark(phrase, body)
}

// Where they say that they go by true lengths, two dogs who measure the same get the same marks.
pub proof fn true_lengths_decide(phrase: Phrase, one: Traits, other: Traits) {
  require sizing(phrase) == :true_lengths
  require every part: Part { measure(one, part) == measure(other, part) }
  claim mark(phrase, one) == mark(phrase, other)

  prove every ailment: Ailment { proportion(one, ailment) == proportion(other, ailment) }
}

fn most(body: Traits, trait: Trait) -> Int { body.level(trait) }

fn least(body: Traits, trait: Trait) -> Int { full_marks - body.level(trait) }

// Two marks are lost for each millimeter by which a leg misses two and a half noses.
fn legs_to_nose(body: Traits) -> Int {
  max(0, full_marks - (2 * measure(body, :legs) - 5 * measure(body, :muzzle)).abs())
}

// Judging by the bare limits would leave half of each litter on the wrong side of them.
fn soundness(body: Traits, function: Function) -> Int {
  claim 0 <= result <= full_marks

  faults = Ailment.all.filter(ailment => ailment.function == function).sum(ailment => {
    margin = if ailment.side == :at_least { 120 } else { 80 }
    overshoot(proportion(body, ailment), ailment.side, ailment.limit * margin / 100)
  })

  // The marks fall ever more slowly, so that the better of two very bad dogs still comes first.
  full_marks * 1000 / (1000 + faults)
}

fn moderation(body: Traits) -> Int {
  claim 0 <= result <= full_marks

  excess = Trait.all.sum(trait => body.excess(trait))
  max(0, full_marks - excess / 6)
}
