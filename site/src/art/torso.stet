// The outlines of a dog from the neck down, as SVG paths.
import math { pi }
import random
import ./geometry { Joint, Point, blob, curve, joint, limb, line, mix, point, toward }
import ./skeleton { Skeleton, neck_angle }

pub fn trunk(dog: Skeleton) -> Text {
  (chest, rump) = (dog.chest, dog.rump())
  sag = 8.0 + min(45.0, max(0.0, dog.back - 3.0 * dog.legs) * 0.07)
  haunch = point(dog.croup().x, rump - dog.hip)
  brisket = point(dog.front() - min(0.62 * chest, 0.42 * dog.back), -dog.legs)
  tuck = mix(0.3, -0.05, dog.share(:chest)) * chest - sag * 0.7
  blob([
    dog.croup(),
    dog.croup().between(dog.withers(), 0.5).plus(0.0, sag),
    dog.withers(),
    point(dog.front(), 0.48 * chest - dog.shoulder()),
    brisket,
    haunch.between(brisket, 0.35).plus(0.0, -0.6 * tuck),
    haunch.plus(0.0, -0.08 * rump),
    point(dog.rear(), 0.46 * rump - dog.hip),
  ]) + limb([joint(dog.neck_root(), 0.37 * chest), joint(dog.head(), throat_radius(dog))])
}

fn throat_radius(dog: Skeleton) -> F64 { min(0.7 * dog.head_radius, 0.28 * dog.chest) }

// A line across the neck, some way from the shoulders to the head.
fn across_neck(dog: Skeleton, share: F64) -> Text {
  middle = dog.neck_root().between(dog.head(), share)
  half = toward(neck_angle + 90.0, mix(0.37 * dog.chest, throat_radius(dog), share))
  curve(middle + half, middle - toward(neck_angle, 22.0), middle - half)
}

pub fn collar(dog: Skeleton) -> Text {
  across_neck(
    dog,
    max(0.3, 1.0 - (dog.head_radius + 26.0) / (dog.head() - dog.neck_root()).length()),
  )
}

// `phase` counts strides, and `swing` is 0 for a dog that's standing and 1 for one that's moving.
pub data Gait { phase: F64 = 0.0, swing: F64 = 0.0 }

// A dog trots, so each foreleg moves with the opposite hind leg.
pub fn near_legs(dog: Skeleton, gait: Gait) -> Text {
  foreleg(dog, step(dog, gait, 0.0), 0.0) + hind_leg(dog, step(dog, gait, 0.5), 0.0)
}

pub fn far_legs(dog: Skeleton, gait: Gait) -> Text {
  apart = 1.7 * leg_radius(dog) * (1.0 - 0.6 * gait.swing)
  foreleg(dog, step(dog, gait, 0.5), apart) + hind_leg(dog, step(dog, gait, 0.0), 1.3 * apart)
}

// How far a paw has moved from where it stands.
fn step(dog: Skeleton, gait: Gait, lag: F64) -> Point {
  angle = 2.0 * pi * (gait.phase + lag)
  point(angle.sin() * (0.34 * dog.legs + 24.0), -max(0.0, angle.cos()) * (0.17 * dog.legs + 10.0))
    * gait.swing
}

fn leg_radius(dog: Skeleton) -> F64 { 11.0 + 0.072 * dog.chest + 4.0 * dog.share(:coat) }

fn foreleg(dog: Skeleton, moved: Point, ahead: F64) -> Text {
  radius = leg_radius(dog)
  x = dog.front() - min(0.46 * dog.chest, 0.32 * dog.back)
  ankle = point(x + ahead, -radius) + moved
  elbow = point(x - 0.04 * dog.chest + 0.5 * ahead + 0.3 * moved.x, -dog.legs - 0.04 * dog.chest)
  limb([
    joint(point(x, -dog.legs - 0.42 * dog.chest), 0.25 * dog.chest),
    joint(elbow, 1.35 * radius),
    joint(elbow.between(ankle, 0.66).plus(-0.9 * moved.y, 0.0), 0.88 * radius),
    joint(ankle, 0.9 * radius),
  ]) + paw(ankle, radius)
}

// A low hip isn't a short leg, but one that's folded, with its paw trailing behind.
fn hind_leg(dog: Skeleton, moved: Point, ahead: F64) -> Text {
  (radius, rump) = (leg_radius(dog), dog.rump())
  hip = point(dog.rear() + 0.5 * rump, 0.52 * rump - dog.hip)
  crouch = dog.shoulder() - dog.hip
  ankle = point(hip.x - 0.16 * dog.legs - 0.5 * crouch + ahead, -radius) + moved
  knee = hip.between(ankle, 0.44).plus(0.1 * dog.legs + 0.4 * crouch, 0.0)
  hock = hip.between(ankle, 0.72).plus(-0.06 * dog.legs - 0.3 * crouch, 0.0)
  limb([
    joint(hip, 0.47 * rump),
    joint(knee, 1.35 * radius),
    joint(hock, 0.85 * radius),
    joint(ankle, 0.85 * radius),
  ]) + paw(ankle, radius)
}

fn paw(ankle: Point, radius: F64) -> Text {
  limb([joint(ankle, radius), joint(ankle.plus(radius, 0.15 * radius), 0.85 * radius)])
}

// The tail starts at the origin, so that it can be wagged about that point.
pub fn tail(dog: Skeleton) -> Text {
  curl = dog.share(:curl)
  segments = 16
  var at = Point {}, heading = mix(152.0, 128.0, curl), joints = List<Joint>()
  for i in 0..=segments {
    along = F64(i) / F64(segments)
    plume = (pi * along).sin() * min(26.0, 0.12 * dog.coat)
    joints.push(joint(at, mix(0.8 * leg_radius(dog), 7.0, along) + plume))
    at += toward(heading, (210.0 + 330.0 * curl * curl) / F64(segments) * mix(1.3, 0.7, along))
    heading -= (40.0 + 640.0 * curl * curl) / F64(segments) * mix(0.55, 1.45, along)
  }

  limb(joints)
}

// The hair that hangs below the body, each lock from its root to its tip.
fn locks(dog: Skeleton) -> List<(Point, Point)> {
  if dog.coat < 60.0 { return [] }
  count = (dog.back / 46.0).to_int_clamped(2, 30)
  first = point(dog.rear() + 26.0, 0.5 * dog.rump() - dog.hip)
  last = point(dog.front() - 26.0, -dog.legs - 0.5 * dog.chest)
  List.filled_by(count + 1, i => {
    along = F64(i) / F64(count)
    root = first.between(last, along)
    depth = 0.5 * mix(dog.rump(), dog.chest, along) * mix(0.4, 1.0, (pi * along).sin())
    fall = depth + dog.coat * (if i % 2 == 0 { 1.0 } else { 0.86 }) - max(0.0, 120.0 - dog.coat)
    (root, point(root.x + (along - 0.62) * 0.3 * dog.coat, min(-9.0, root.y + fall)))
  })
}

pub fn long_hair(dog: Skeleton) -> Text {
  locks(dog)
    .map(((root, tip)) => {
      limb([joint(root, 28.0), joint(root.between(tip, 0.7), 27.0), joint(tip, 7.0)])
    })
    .join("")
}

// The lines on the body: strands in a long coat, and rolls in a loose skin.
pub fn creases(dog: Skeleton) -> Text {
  strands = locks(dog).map(((root, tip)) => line(root.between(tip, 0.3), root.between(tip, 0.72)))
  rolls = List.filled_by(((dog.share(:skin) - 0.2) * 11.0).to_int_clamped(0, 8), i => {
    top = dog.withers().between(dog.croup(), F64(i) * 0.125).plus(0.0, 0.16 * dog.chest)
    depth = dog.rump() * (if i % 2 == 0 { 0.62 } else { 0.45 })
    curve(top, top.plus(-34.0, 0.55 * depth), top.plus(4.0, depth))
  })

  (strands + rolls).join("")
}

// The pale fur on the chest and the throat.
pub fn bib(dog: Skeleton) -> Text {
  throat = dog.head() + toward(neck_angle - 90.0, 1.1 * throat_radius(dog))
  limb([
    joint(point(dog.front(), -dog.legs - 0.4 * dog.chest), 0.26 * dog.chest),
    joint(throat, 0.6 * throat_radius(dog)),
  ])
}

// A few large patches, or many small spots. `seed` gives each dog a pattern of its own.
pub fn markings(dog: Skeleton, seed: Int) -> Text {
  var rng = random.new(seed)
  share = dog.share(:spots)
  count = (share * share * 60.0 + share * 6.0 - 0.6).to_int_clamped(0, 70)
  List
    .filled_by(count, _ => {
      along = rng.float()
      top = point(dog.rear(), -dog.hip).between(point(dog.front() - 30.0, -dog.shoulder()), along)
      middle = top.plus(0.0, rng.float() * mix(0.5, 1.0, share) * dog.chest)
      radius = mix(62.0, 11.0, share.sqrt()) * mix(0.7, 1.4, rng.float())
      limb([
        joint(middle, radius),
        joint(middle + toward(360.0 * rng.float(), 0.6 * radius), 0.8 * radius),
      ])
    })
    .join("")
}
