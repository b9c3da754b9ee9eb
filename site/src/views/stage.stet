// The dog in the ring.
import ../art/calipers { Calipers }
import ../art/figure { Figure }
import ../art/hall { Hall, Judge, stage_frame }
import ../art/skeleton { Skeleton }
import ../rules/dogs { Dog }
import ../rules/health { Ailment, worst_strain }
import ../rules/names { name_of }

pub view Stage(dog: Dog, measured: Ailment?) {
  live bounds = Skeleton(dog.body).bounds()

  // A phone crops the sides of the stage, so a long dog needs more room than its height asks for.
  live height = max(max(1.32 * @bounds.height, 0.8 * @bounds.width), 680.0)
  live frame = stage_frame(@bounds.left + @bounds.width / 2.0, @height)

  <svg
    class="stage"
    viewBox={@frame.view_box()}
    preserveAspectRatio="xMidYMax slice"
    role="img"
    aria-label="{name_of(dog.id)} stands for the judge"
  >
    <Hall/>
    <Judge x={@frame.left + 0.9 * @frame.width}/>
    <Figure
      dog={dog}
      mouth={if worst_strain(dog.body, :breathing) > 0 { :panting } else { :closed }}
    />
    if measured is some(ailment) {
      <Calipers dog={Skeleton(dog.body)} ailment={ailment} letter={0.043 * @height}/>
    }
  </svg>
}
