// A saved club or a shared link is only a seed and some decisions. These tests pin what the rules
// make of them. If one fails, a change has rewritten breeds that people have kept, so mend the
// change and leave the numbers alone. A new phrase just gets new rows.
import crc
import random
import ./anatomy { Part, measure }
import ./farm { Farm }
import ./generations { Generation }
import ./health { Ailment, examine }
import ./helpers { book_for, book_of, century_of, classic, welcomed }
import ./phrases { Phrase, mark }
import ./standard { Amendment }
import ./studbook { Studbook }
import ./traits { Trait, Traits, top_level }

fn checksum(numbers: [Int]) -> u32 { crc.crc32(0, numbers.map(number => "{number}").join(" ")) }

// These run from ordinary dogs to the wildest, since one century meets few of the limits in the
// marks.
fn sample_bodies() -> List<Traits> {
  var rng = random.new(1925)
  List.filled_by(4000, number => {
    reach = number / 4
    Traits.from(trait => (trait.ordinary - reach + rng.below(2 * reach + 1)).clamp(0, top_level))
  })
}

// Each dog in the order of the ranking, with its parents, genes, body, marks, place and report.
fn show_checksum(show: Generation) -> u32 {
  var numbers = List<Int>()
  for dog in show.ranking() {
    numbers.extend([dog.id.entry, show.points(dog), show.place(dog)])
    if dog.parents is some(parents) { numbers.extend([parents.sire.entry, parents.dam.entry]) }
    for trait in Trait.all {
      numbers.extend([dog.genes.level(trait), dog.body.level(trait)])
    }

    for trouble in examine(dog.body) {
      numbers.extend([Int(trouble.ailment), trouble.part, trouble.whole, trouble.percent])
    }
  }

  checksum(numbers)
}

fn book_checksum(book: Studbook) -> u32 {
  checksum(book.generations.map(show => Int(show_checksum(show))))
}

// A century under this phrase alone. The vet's can't found a club, so they come in 1945.
fn century_under(phrase: Phrase) -> Studbook {
  founding: Phrase = if phrase.topic == :health { :shorter_nose } else { phrase }
  amendment: Amendment? = if founding == phrase { none } else { :reword(founding, phrase) }
  book_of([founding], [none, amendment, none, none, none])
}

// The checksums of the sample's marks, and of a century's stud book.
table pinned(phrase: Phrase) -> (u32, u32) {
  :shorter_nose       => (309897176, 3290495227)
  :noble_muzzle       => (3051707405, 4036825801)
  :brainy_head        => (2053996854, 479521293)
  :soulful_eyes       => (1647892807, 2959076492)
  :thoughtful_brow    => (658902523, 3907059592)
  :framing_ears       => (249702757, 1844514326)
  :alert_ears         => (1899350507, 1722770874)
  :level_back         => (297853316, 3412675469)
  :compact_body       => (4158223719, 644924438)
  :sturdy_build       => (3297688071, 3909574963)
  :elegant_outline    => (3625427140, 3003784115)
  :proud_carriage     => (3600632343, 2804748098)
  :lap_sized          => (4120005506, 3461438117)
  :imposing           => (86789710, 4030356454)
  :legs_in_proportion => (2011774306, 3840428888)
  :long_stride        => (2520415129, 3155122511)
  :low_stance         => (645314860, 88815343)
  :ready_to_spring    => (1725210789, 1570163514)
  :luxurious_coat     => (388496654, 1190624549)
  :merry_tail         => (3242634236, 2807846814)
  :distinct_markings  => (2466305519, 1508590409)
  :rich_color         => (2041408281, 1114626261)
  :easy_breath        => (91898006, 1128540535)
  :sound_gait         => (3855269099, 3745950065)
  :no_excess          => (141434604, 2938965428)
}

test "each phrase gives the marks and breeds the century that it always has" {
  phrase = each(Phrase.all)
  (marks, century) = pinned(phrase)
  expect checksum(sample_bodies().map(body => mark(phrase, body))) == marks
  expect book_checksum(century_under(phrase)) == century
}

test "a club with every kind of amendment breeds the century that it always has" {
  amendments: List<Amendment?> = [
    none,
    :add(:sound_gait),
    :reword(:shorter_nose, :easy_breath),
    :strike(:level_back),
    :add(:no_excess),
  ]
  expect book_checksum(book_of(classic, amendments, seed: 4000000000)) == 3643292031
}

test "a given club always ends with the same champion" {
  champion = century_of(classic).at(5).champion()
  expect champion.id.entry == 9
  expect Trait.all.map(trait => champion.genes.level(trait))
    == [176, 80, 416, 445, 270, 286, 368, 0, 928, 30, 516, 307, 5, 458, 186, 180]
}

test "the farm breeds the dogs that it always has, and so does a club that outcrosses" {
  numbers = Farm(4000000000).generations[1..].flatten().flat_map(dog => {
    parents = dog.parents else panic("a farm dog has no parents")
    Trait.all.map(trait => Int(dog.genes.level(trait))) + [parents.sire.entry, parents.dam.entry]
  })

  expect checksum(numbers) == 3625915094
  expect book_checksum(book_for(welcomed(sire: 4))) == 17900540
}

table pinned_lengths(part: Part) -> u32 {
  :muzzle   => 2683941820
  :skull    => 1898919192
  :fold     => 3586071284
  :ear      => 760084850
  :ear_drop => 1802844833
  :neck     => 1786183340
  :legs     => 2775782488
  :chest    => 2931932257
  :back     => 2291024982
  :shoulder => 638363861
  :hip      => 2111907845
  :coat     => 2929855889
  :stair    => 2625939865
}

test "each part measures what it always has" {
  part = each(Part.all)
  expect checksum(sample_bodies().map(body => measure(body, part))) == pinned_lengths(part)
}

test "the vet's limits are what they've always been" {
  limits = Ailment.all.map(it => {
    "{it.name}, {it.function.name}: {it.part.name} {it.side.name} {it.limit}% of {it.whole.name}"
  })

  expect limits == [
    "flat_face, breathing: muzzle at_least 40% of skull",
    "smothered, breathing: fold at_most 50% of muzzle",
    "long_throat, breathing: neck at_most 150% of chest",
    "narrow_chest, breathing: chest at_least 24% of back",
    "long_spine, walking: back at_most 320% of legs",
    "low_belly, walking: legs at_least 70% of chest",
    "stilts, walking: legs at_most 90% of back",
    "low_hips, walking: hip at_least 78% of shoulder",
    "top_heavy, walking: skull at_most 45% of back",
    "ears_underfoot, walking: ear_drop at_most 65% of shoulder",
    "coat_underfoot, walking: coat at_most 80% of legs",
    "too_small, walking: legs at_least 100% of stair",
  ]
}
