// Where a dog's landmarks are. It stands at the origin and faces right.
import ../rules/anatomy { Part, has_pricked_ears, measure, scale }
import ../rules/traits { Trait, Traits, top_level }
import ./geometry { Frame, Point, point, toward }

pub const neck_angle = 60.0

// Lengths are in millimeters, as they'd be if the dog were of ordinary size. The finished drawing
// is multiplied by `scale`.
pub data Skeleton {
  body: Traits,
  scale: F64,
  back: F64,
  legs: F64,
  chest: F64,
  hip: F64,
  neck: F64,
  head_radius: F64,
  muzzle: F64,
  ear: F64,
  coat: F64,
}

pub fn Skeleton.new(body: Traits) -> Skeleton {
  Skeleton {
    body,
    scale: F64(scale(body)) / 100.0,
    back: unscaled(body, :back),
    legs: unscaled(body, :legs),
    chest: unscaled(body, :chest),
    hip: unscaled(body, :hip),
    neck: unscaled(body, :neck),
    head_radius: unscaled(body, :skull) / 2.0,
    muzzle: unscaled(body, :muzzle),
    ear: unscaled(body, :ear),
    coat: unscaled(body, :coat),
  }
}

fn unscaled(body: Traits, part: Part) -> F64 { F64(measure(body, part)) * 100.0 / F64(scale(body)) }

// A trait's level, from 0 to 1.
pub fn Skeleton.share(self, trait: Trait) -> F64 { F64(@body.level(trait)) / F64(top_level) }

pub fn Skeleton.front(self) -> F64 { @back / 2.0 }
pub fn Skeleton.rear(self) -> F64 { -@back / 2.0 }
pub fn Skeleton.shoulder(self) -> F64 { @legs + @chest }

// The depth of the hindquarters, which always leaves some room for the hind legs.
pub fn Skeleton.rump(self) -> F64 { min(0.8 * @chest, @hip - 0.6 * @legs) }

pub fn Skeleton.withers(self) -> Point {
  point(@front() - min(0.5 * @chest, 0.34 * @back), -@shoulder())
}

pub fn Skeleton.croup(self) -> Point { point(@rear() + min(0.5 * @rump(), 0.26 * @back), -@hip) }
pub fn Skeleton.tail_root(self) -> Point { point(@rear() + 0.16 * @rump(), 0.22 * @rump() - @hip) }

pub fn Skeleton.neck_root(self) -> Point {
  point(@front() - 0.38 * @chest, 0.4 * @chest - @shoulder())
}

// The middle of the skull.
pub fn Skeleton.head(self) -> Point {
  @neck_root() + toward(neck_angle, 0.22 * @chest + @neck + 0.2 * @head_radius)
}

// A box that the whole dog fits in, at its true size.
pub fn Skeleton.bounds(self) -> Frame {
  ears = if has_pricked_ears(@body) { 0.9 * @ear } else { 20.0 }
  height = max(@head_radius + ears - @head().y, @hip + 230.0)
  left = @rear() - 150.0
  right = @head().x + @head_radius + @muzzle + 40.0
  Frame {
    left: left * @scale,
    top: -height * @scale,
    width: (right - left) * @scale,
    height: height * @scale,
  }
}
