// A whole dog, put together from its parts. The classes are styled in dog.css.
import ../rules/dogs { Dog, dogs_per_generation }
import ./geometry { Frame, mix }
import ./head { Head, Mouth }
import ./skeleton { Skeleton }
import ./torso { Gait }

// A dog at its true size in millimeters, standing at the origin.
pub view Figure(dog: Dog, gait: Gait = Gait {}, mouth: Mouth = :closed) {
  // Ids are shared by the whole page, where one dog may be drawn several times.
  var clip = Random.below(1 << 50)
  live bones = Skeleton(dog.body)
  live trunk = torso.trunk(@bones)
  live hair = torso.long_hair(@bones)
  live tail = torso.tail(@bones)
  live markings = torso.markings(@bones, dog.id.generation * dogs_per_generation + dog.id.entry)
  live fur = fur_color(@bones.share(:shade))

  legs = torso.near_legs(@bones, gait)

  <g
    class="dog"
    class.dark-coated={@fur.lightness < 42.0}
    transform="scale({@bones.scale})"
    style.color="hsl({@fur.hue} {@fur.saturation}% {@fur.lightness}%)"
  >
    <ellipse class="shadow" rx={0.5 * @bones.back + 90.0} ry="17"/>
    <path class="shaded outlined" d={torso.far_legs(@bones, gait)}/>
    <g transform="translate({@bones.tail_root().text()})">
      <path class="tail fur outlined" d={@tail}/>
    </g>
    // All the ink goes down before any fur, so that the parts share one outline.
    <g class="ink"><path d={legs}/><path d={@trunk}/><path d={@hair}/></g>
    <g class="fur"><path d={legs}/><path d={@trunk}/><path d={@hair}/></g>
    <clipPath id="trunk-{@clip}"><path d={@trunk}/></clipPath>
    <g clip-path="url(#trunk-{@clip})">
      <path class="markings" d={@markings}/>
      <path class="pale" d={torso.bib(@bones)}/>
    </g>
    <path class="crease" d={torso.creases(@bones)}/>
    <path class="collar" d={torso.collar(@bones)}/>
    <g transform="translate({@bones.head().text()})"><Head dog={@bones} mouth={mouth}/></g>
  </g>
}

// A picture of one dog. With `room`, several can be drawn to the same scale.
pub view Likeness(dog: Dog, room: F64? = none) {
  <svg class="likeness" viewBox={framing(dog, room).view_box()} aria-hidden="true">
    <Figure dog={dog}/>
  </svg>
}

const likeness_shape = 0.8

// The width of the smallest likeness that this dog fits in.
pub fn room_for(dog: Dog) -> F64 {
  bounds = Skeleton(dog.body).bounds()
  max(bounds.width, bounds.height / likeness_shape / 0.92) * 1.06
}

fn framing(dog: Dog, room: F64?) -> Frame {
  bounds = Skeleton(dog.body).bounds()
  width = room else room_for(dog)
  height = width * likeness_shape
  Frame { left: bounds.left + (bounds.width - width) / 2.0, top: -0.92 * height, width, height }
}

data Color { hue: F64, saturation: F64, lightness: F64 }

// Cream, gold, red and chocolate.
const fur_colors = [
  Color { hue: 42.0, saturation: 62.0, lightness: 87.0 },
  Color { hue: 35.0, saturation: 72.0, lightness: 66.0 },
  Color { hue: 22.0, saturation: 62.0, lightness: 48.0 },
  Color { hue: 16.0, saturation: 28.0, lightness: 29.0 },
]

fn fur_color(shade: F64) -> Color {
  position = shade * F64(fur_colors.size - 1)
  index = position.to_int_clamped(0, fur_colors.size - 2)
  (from, to, share) = (fur_colors[index], fur_colors[index + 1], position - F64(index))
  Color {
    hue: mix(from.hue, to.hue, share).round(),
    saturation: mix(from.saturation, to.saturation, share).round(),
    lightness: mix(from.lightness, to.lightness, share).round(),
  }
}
