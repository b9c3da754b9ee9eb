// What a dog inherits, and how its genes show in its body.

pub const top_level = 1000

// How far a trait has gone, between the least and the most that a dog can have of it.
pub type Level = Int where 0 <= it <= top_level

// `ordinary` is the level of a dog that nobody has improved. `spread` is the most that a puppy's
// gene can differ from the average of its parents'.
pub table Trait | ordinary: Level | spread: Level | label: Str | less: Str    | more: Str {
  size          | 450             | 34            | "size"     | "smaller"    | "larger"
  muzzle        | 480             | 34            | "nose"     | "shorter"    | "longer"
  skull         | 350             | 34            | "head"     | "smaller"    | "bigger"
  eyes          | 300             | 36            | "eyes"     | "smaller"    | "bigger"
  ears          | 250             | 38            | "ears"     | "shorter"    | "longer"
  lift          | 380             | 60            | "ear set"  | "lower"      | "higher"
  neck          | 250             | 36            | "neck"     | "shorter"    | "longer"
  legs          | 450             | 34            | "legs"     | "shorter"    | "longer"
  back          | 350             | 36            | "back"     | "shorter"    | "longer"
  slope         | 120             | 36            | "hips"     | "higher"     | "lower"
  chest         | 450             | 34            | "build"    | "thinner"    | "heavier"
  skin          | 100             | 38            | "skin"     | "tighter"    | "looser"
  coat          | 100             | 38            | "coat"     | "shorter"    | "longer"
  curl          | 250             | 44            | "tail"     | "straighter" | "curlier"
  spots         | 200             | 60            | "markings" | "fewer"      | "more"
  shade         | 400             | 70            | "color"    | "paler"      | "darker"
}

// A level for each trait. This describes both a dog's genes and the body that they build.
pub type Traits { levels: List<Level> }
  claim @levels.size == Trait.all.size

pub fn Traits.from(level_of: fn(Trait) -> Level) -> Traits {
  claim every trait: Trait { result.level(trait) == level_of(trait) }

  Traits { levels: Trait.all.map(level_of) }
}

pub fn Traits.level(self, trait: Trait) -> Level { @levels[Int(trait)] }

// How far a trait is from its ordinary level, on either side.
pub fn Traits.excess(self, trait: Trait) -> Int { (@level(trait) - trait.ordinary).abs() }

// The same traits, but for one.
pub fn Traits.changing(self, changed: Trait, level: Level) -> Traits {
  claim result.level(changed) == level
  claim every trait: Trait { trait == changed or result.level(trait) == @level(trait) }

  Traits.from(trait => if trait == changed { level } else { @level(trait) })
}

pub fn ordinary() -> Traits { Traits.from(trait => trait.ordinary) }

// Two traits that share genes. When one gene strays from the ordinary, the other trait follows by
// `percent` of that distance, or goes the opposite way if that's negative.
pub data Link { one: Trait, other: Trait, percent: Int }

pub const links: List<Link> = [
  Link { one: :muzzle, other: :eyes, percent: -26 },
  Link { one: :muzzle, other: :skin, percent: -26 },
  Link { one: :muzzle, other: :skull, percent: -20 },
  Link { one: :muzzle, other: :curl, percent: -20 },
  Link { one: :legs, other: :back, percent: -16 },
  Link { one: :legs, other: :chest, percent: -18 },
  Link { one: :neck, other: :chest, percent: -18 },
  Link { one: :size, other: :skull, percent: -20 },
  Link { one: :size, other: :slope, percent: 18 },
  Link { one: :ears, other: :skin, percent: 20 },
  Link { one: :ears, other: :coat, percent: 16 },
  Link { one: :spots, other: :shade, percent: -24 },
]

// The trait that this link ties to the given one, if it's about that one at all.
pub fn Link.partner(self, trait: Trait) -> Trait? {
  if trait == @one { return @other }
  if trait == @other { return @one }
  none
}

// The body that these genes build. Each trait is its own gene, plus the drag of those linked to it.
pub fn express(genes: Traits) -> Traits {
  claim every trait: Trait {
    pulls = links.sum(link => {
      if link.one == trait {
        pull_of(link.other, link.percent, genes)
      } else if link.other == trait {
        pull_of(link.one, link.percent, genes)
      } else {
        0
      }
    })

    result.level(trait) == max(0, min(genes.level(trait) + pulls, 1000))
  }

  Traits.from(trait => (genes.level(trait) + drag_on(trait, genes)).clamp(0, top_level))
}

spec fn pull_of(leader: Trait, percent: Int, genes: Traits) -> Int {
  (genes.level(leader) - leader.ordinary) * percent / 100
}

fn drag_on(trait: Trait, genes: Traits) -> Int {
  links.sum(link => {
    partner = link.partner(trait) else return 0
    (genes.level(partner) - partner.ordinary) * link.percent / 100
  })
}
