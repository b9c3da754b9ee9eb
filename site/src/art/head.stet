// A dog's head, drawn around the middle of its skull.
import ../rules/anatomy { has_pricked_ears }
import ./courses { ball_radius }
import ./geometry { Joint, Point, curve, joint, limb, mix, point, toward }
import ./skeleton { Skeleton }

pub type Mouth = closed | panting | carrying

pub view Head(dog: Skeleton, mouth: Mouth) {
  radius = dog.head_radius
  tip = snout(dog)

  <g class="head" class.panting={mouth == :panting}>
    <g transform="translate({0.62 * radius} {-0.06 * radius})">
      if has_pricked_ears(dog.body) {
        <path class="shaded outlined" d={pricked_ear(dog, 84.0, 1.0)}/>
      }
    </g>
    <g transform="rotate({if mouth == :closed { 0 } else { 17 }} {0.1 * radius} {0.5 * radius})">
      <path class="pale outlined" d={jaw(dog)}/>
      if mouth == :panting { <path class="tongue outlined" d={tongue(dog)}/> }
    </g>
    if mouth == :carrying {
      <circle
        class="ball"
        cx={tip.at.x}
        cy={tip.at.y + tip.radius + 14.0}
        r={ball_radius / dog.scale}
      />
    }
    <path class="ink" d={muzzle(dog)}/>
    <circle class="fur outlined" r={radius}/>
    <Eye
      at={point(0.8 * radius, -0.3 * radius)}
      radius={0.86 * eye_radius(dog)}
      bulge={dog.share(:eyes)}
    />
    <path class="pale" d={muzzle(dog)}/>
    <path class="crease" d={wrinkles(dog)}/>
    <path class="lips" d={smile(dog)}/>
    <Nose at={tip.at + toward(38.0, 0.78 * tip.radius)} radius={0.2 * radius + 4.0}/>
    <Eye
      at={point(0.2 * radius, -0.26 * radius)}
      radius={eye_radius(dog)}
      bulge={dog.share(:eyes)}
    />
    if has_pricked_ears(dog.body) {
      <path class="deep outlined" d={pricked_ear(dog, 106.0, 1.0)}/>
      <path class="inner-ear" d={pricked_ear(dog, 106.0, 0.5)}/>
    } else {
      <path class="deep outlined" d={hanging_ear(dog)}/>
    }
  </g>
}

// The larger an eye is, the more of its white shows.
view Eye(at: Point, radius: F64, bulge: F64) {
  pupil = radius * mix(0.92, 0.56, bulge)

  <g transform="translate({at.text()})">
    <g class="eye">
      <circle class="white" r={radius}/>
      <circle class="black" cx={0.5 * (radius - pupil)} r={pupil}/>
      <circle class="glint" cx={0.5 * radius - 0.2 * pupil} cy={-0.38 * pupil} r={0.3 * pupil}/>
    </g>
  </g>
}

view Nose(at: Point, radius: F64) {
  <ellipse class="black" cx={at.x} cy={at.y} rx={radius} ry={0.8 * radius}/>
  <ellipse class="glint" cx={at.x} cy={at.y - 0.36 * radius} rx={0.36 * radius} ry={0.16 * radius}/>
}

fn eye_radius(dog: Skeleton) -> F64 { 5.0 + dog.head_radius * mix(0.04, 0.42, dog.share(:eyes)) }

// The round end of the muzzle, whose front is one muzzle's length ahead of the skull.
fn snout(dog: Skeleton) -> Joint {
  radius = dog.head_radius * mix(0.48, 0.25, dog.share(:muzzle))
  joint(point(dog.head_radius + dog.muzzle - radius, 0.36 * dog.head_radius), radius)
}

fn muzzle(dog: Skeleton) -> Text {
  (radius, tip) = (dog.head_radius, snout(dog))
  cheek = joint(point(0.46 * radius, 0.42 * radius), 0.46 * radius)
  droop = max(0.0, dog.share(:skin) - 0.2) * radius
  jowl = joint(cheek.at.between(tip.at, 0.35).plus(0.0, 0.1 * radius + droop), 0.32 * radius)
  limb([cheek, tip, jowl, cheek])
}

// The jaw doesn't shorten as readily as the nose, so a flat face has an underbite.
fn chin(dog: Skeleton) -> Joint {
  (radius, tip) = (dog.head_radius, snout(dog))
  joint(point(0.9 * radius + 0.78 * dog.muzzle - 8.0, tip.at.y + 0.95 * tip.radius), 0.17 * radius)
}

fn jaw(dog: Skeleton) -> Text {
  limb([
    joint(point(0.3 * dog.head_radius, 0.64 * dog.head_radius), 0.32 * dog.head_radius),
    chin(dog),
  ])
}

fn tongue(dog: Skeleton) -> Text {
  root = chin(dog).at.plus(-0.1 * dog.head_radius, -0.14 * dog.head_radius)
  limb([joint(root, 12.0), joint(root.plus(22.0, 50.0), 19.0)])
}

fn smile(dog: Skeleton) -> Text {
  radius = dog.head_radius
  corner = point(0.16 * radius, 0.46 * radius)
  curve(
    corner,
    corner.plus(0.06 * radius, 0.36 * radius),
    corner.plus(0.42 * radius, 0.41 * radius),
  )
}

// Wrinkles gather on the brow first, then over the nose, and last on the cheek.
fn wrinkles(dog: Skeleton) -> Text {
  folds = [
    (point(-0.05, -0.62), point(0.25, -0.82), point(0.55, -0.64)),
    (point(0.42, 0.22), point(0.5, -0.08), point(0.86, -0.02)),
    (point(-0.2, -0.74), point(0.12, -0.98), point(0.42, -0.8)),
    (point(0.3, 0.56), point(0.26, 0.2), point(0.5, 0.1)),
    (point(-0.12, 0.0), point(-0.2, 0.5), point(0.02, 0.82)),
    (point(0.58, 0.9), point(0.42, 0.5), point(0.62, 0.26)),
    (point(-0.36, 0.1), point(-0.46, 0.5), point(-0.22, 0.86)),
  ]

  count = (dog.share(:skin) * 9.0 - 0.6).to_int_clamped(0, folds.size)
  radius = dog.head_radius
  folds[..count]
    .map(((from, bend, to)) => curve(from * radius, bend * radius, to * radius))
    .join("")
}

pub fn ear_root(dog: Skeleton) -> Point { point(-0.42, -0.7) * dog.head_radius }

// An ear that reaches the floor goes on along it.
fn hanging_ear(dog: Skeleton) -> Text {
  width = 20.0 + 0.085 * dog.ear + 0.05 * dog.coat
  floor = -dog.head().y
  heading = mix(266.0, 232.0, dog.share(:lift) * (1.0 - dog.share(:ears)))
  limb([(0.0, 0.62), (0.45, 0.95), (0.8, 1.0), (1.0, 0.7)].map(((along, girth)) => {
    radius = girth * width
    at = ear_root(dog).plus(14.0 - 0.45 * width, 0.0)
      + toward(heading, along * max(12.0, dog.ear - 0.7 * width))
    spare = max(0.0, at.y + radius - floor)
    joint(at.plus(-spare, -spare), radius)
  }))
}

fn pricked_ear(dog: Skeleton, heading: F64, girth: F64) -> Text {
  width = (20.0 + 0.13 * dog.ear) * girth
  root = ear_root(dog)
  limb([
    joint(root, 0.8 * width),
    joint(root + toward(heading, 0.32 * dog.ear), width),
    joint(root + toward(heading, dog.ear * mix(0.6, 1.0, girth)), 7.0 * girth),
  ])
}
