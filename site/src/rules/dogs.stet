// A dog, and how it comes by its genes.
import random { Rng }
import ./calendar { last_generation }
import ./health { Ailment, suffers_from }
import ./sound_founders { founder_genes_are_sound }
import ./traits { Level, Trait, Traits, express, top_level }

pub const dogs_per_generation = 24

// A dog's number within its generation, in order of birth.
pub type Entry = Int where 0 <= it < dogs_per_generation

// Whose book a dog is entered in. The foundation stock is in the club's.
pub type Home = club | farm

pub data DogId { generation: Size, entry: Entry, home: Home = :club }
pub data Parents { sire: DogId, dam: DogId }

pub fn DogId.is_male(self) -> Bool { @entry % 2 == 0 }

pub fn DogId.is_farm_dog(self) -> Bool { @home == :farm }

// Only the foundation stock has no parents on record.
pub type Dog {
  pub readonly key id: DogId,
  pub readonly parents: Parents?,
  pub readonly genes: Traits,
  pub readonly body: Traits,
  // How many of its pedigree's lines back to 1925 run through the farm. That's its farm blood, as a
  // count that never has to be rounded.
  pub readonly farm_lines: Int,
}
  // The judges and the vet look at the body, so it has to be the one that these genes build.
  claim @body == express(@genes)
  claim (@parents is none) == (@id.generation == 0)
  // The lobby calls the foundation stock sound, and its ghost runs with no vet's report beside it.
  claim if @id.generation == 0 {
    every ailment: Ailment { not suffers_from(@body, ailment) }
  }
  claim @id.generation <= last_generation and 0 <= @farm_lines <= lines_behind(@id.generation)
  // A foundation dog has no farm blood, and a farm dog has nothing else.
  claim if @id.generation == 0 { @farm_lines == 0 }
  claim if @id.is_farm_dog() { @farm_lines == lines_behind(@id.generation) }

// A pedigree doubles with each generation, so this many lines lead from a dog back to 1925.
pub fn lines_behind(generation: Size) -> Int {
  require generation <= last_generation

  1 << generation
}

// That's why adding up the parents' farm lines gives a puppy the average of their shares.
pub proof fn lines_double(generation: Size) {
  require generation < last_generation
  claim lines_behind(0) == 1 and lines_behind(generation + 1) == 2 * lines_behind(generation)
}

// The dogs that a club with this seed begins with, whatever its standard.
pub fn foundation_stock(seed: u32) -> List<Dog> {
  var rng = random.new(seed)
  draw_founders(edit rng)
}

// A stud book draws them with this, since it goes on to draw every litter from the same `rng`.
pub fn draw_founders(edit rng: Rng) -> List<Dog> {
  claim result.size == 24
  claim every entry, dog in result { dog.id == DogId { generation: 0, entry } }

  List.filled_by(dogs_per_generation, entry => founder(entry, edit rng))
}

// One of the foundation stock. These vary twice as much as a litter does.
fn founder(entry: Entry, edit rng: Rng) -> Dog {
  claim result.id == DogId { generation: 0, entry } and result.parents is none

  genes = Traits.from(trait => varied(trait.ordinary, 2 * trait.spread, edit rng))
  proof founder_genes_are_sound(genes)
  Dog {
    id: DogId { generation: 0, entry },
    parents: none,
    genes,
    body: express(genes),
    farm_lines: 0,
  }
}

pub fn puppy(id: DogId, sire: Dog, dam: Dog, edit rng: Rng) -> Dog {
  require id.generation <= last_generation
  require id.generation == sire.id.generation + 1 and id.generation == dam.id.generation + 1
  claim result.id == id and is_puppy_of(result, sire, dam)

  genes = Traits.from(trait => varied(average_gene(sire, dam, trait), trait.spread, edit rng))
  farm_lines = if id.is_farm_dog() {
    lines_behind(id.generation)
  } else {
    sire.farm_lines + dam.farm_lines
  }

  Dog {
    id,
    parents: Parents { sire: sire.id, dam: dam.id },
    genes,
    body: express(genes),
    farm_lines,
  }
}

// The record names these two as the parents, and the genes bear it out. A puppy has the lines of
// both, which is twice as many as either, so a club puppy's share of farm blood is exactly their
// average.
pub spec fn is_puppy_of(dog: Dog, sire: Dog, dam: Dog) -> Bool {
  dog.parents == Parents { sire: sire.id, dam: dam.id }
    and (dog.id.is_farm_dog() or dog.farm_lines == sire.farm_lines + dam.farm_lines)
    and every trait: Trait {
      average = (sire.genes.level(trait) + dam.genes.level(trait)) / 2
      average - trait.spread <= dog.genes.level(trait) <= average + trait.spread
    }
}

fn average_gene(sire: Dog, dam: Dog, trait: Trait) -> Level {
  (sire.genes.level(trait) + dam.genes.level(trait)) / 2
}

fn varied(level: Level, spread: Int, edit rng: Rng) -> Level {
  require 0 <= spread <= 2 * top_level
  claim level - spread <= result <= level + spread

  // Saved clubs are replayed, and `below` gives the same numbers in every release of Stet.
  (level - spread + rng.below(2 * spread + 1)).clamp(0, top_level)
}
