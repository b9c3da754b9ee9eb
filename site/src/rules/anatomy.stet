// A body's measurements. The vet and the drawings both go by these, so what's reported is what's
// seen.
import ./traits { Trait, Traits, top_level }

// Every stair in the hall is this high, whatever the size of the dog.
pub const stair_height = 150

// Above this level of `lift`, ears stand up instead of hanging.
const pricked_from = 620

pub table Part | label: Str {
  muzzle       | "muzzle"
  skull        | "skull"
  fold         | "skin fold"
  ear          | "ear"
  ear_drop     | "hanging ear"
  neck         | "neck"
  legs         | "leg"
  chest        | "chest depth"
  back         | "back"
  shoulder     | "shoulder height"
  hip          | "hip height"
  coat         | "coat"
  stair        | "stair"
}

// The length of a part of this body, in millimeters.
pub fn measure(body: Traits, part: Part) -> Int {
  claim 0 <= result <= 2000
  claim result > 0 or part == :ear_drop

  match part {
    :muzzle => scaled(body, :muzzle, 8, 220)
    :skull => scaled(body, :skull, 100, 300)
    :fold => scaled(body, :skin, 3, 63)
    :ear => scaled(body, :ears, 50, 430)
    :ear_drop => if has_pricked_ears(body) { 0 } else { scaled(body, :ears, 50, 430) }
    :neck => scaled(body, :neck, 70, 470)
    :legs => scaled(body, :legs, 55, 555)
    :chest => scaled(body, :chest, 105, 335)
    :back => scaled(body, :back, 310, 950)
    :shoulder => shoulder_height(body)
    :hip => shoulder_height(body) * (100 - between(body, :slope, 0, 45)) / 100
    :coat => scaled(body, :coat, 5, 365)
    :stair => stair_height
  }
}

pub fn has_pricked_ears(body: Traits) -> Bool { body.level(:lift) >= pricked_from }

// The whole dog's size, as a percentage of an ordinary dog's.
pub fn scale(body: Traits) -> Int {
  claim 46 <= result <= 166

  between(body, :size, 46, 166)
}

fn shoulder_height(body: Traits) -> Int {
  scaled(body, :legs, 55, 555) + scaled(body, :chest, 105, 335)
}

fn scaled(body: Traits, trait: Trait, least: Int, most: Int) -> Int {
  between(body, trait, least, most) * scale(body) / 100
}

fn between(body: Traits, trait: Trait, least: Int, most: Int) -> Int {
  least + (most - least) * body.level(trait) / top_level
}

// The space doesn't break, so a line never ends between the number and its unit.
pub fn centimeters(millimeters: Int) -> Text { "{millimeters / 10}.{millimeters % 10}\u{a0}cm" }
