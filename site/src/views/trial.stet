// A dog's attempt at a course, played out beside the ghost of the club's first champion.
import math { tau }
import ../art/courses {
  Stairs, ball, ball_radius, picture, picture_height, position, remark_size, remark_y,
}
import ../art/figure { Figure }
import ../art/hall { Hall, Judge }
import ../art/head { Mouth }
import ../art/skeleton { Skeleton }
import ../art/torso { Gait }
import ../rules/calendar { first_year }
import ../rules/dogs { Dog }
import ../rules/names { name_of }
import ../rules/trials { Course, attempt }

pub view Attempt(course: Course, dog: Dog, ghost: Dog?) {
  var elapsed = 0.0

  live trial = attempt(course, dog.body)
  live bones = Skeleton(dog.body)
  live height = picture_height(@bones, @trial)
  live is_over = @elapsed >= F64(@trial.time())

  task play {
    var last_frame = await Window.next_frame()
    end = max(@trial.time(), ghost.map(it => attempt(course, it.body).time()) else 0)
    while @elapsed < F64(end) {
      now = await Window.next_frame()

      // A hidden tab gets no frames, so a long gap counts as a short one.
      @elapsed += min(now - last_frame, 100.0)
      last_frame = now
    }
  }

  place = position(course, @bones, @trial.after(@elapsed).progress)

  <svg
    class="stage course-{course.name}"
    viewBox={picture(course, place, @height).view_box()}
    preserveAspectRatio="xMidYMax slice"
    role="img"
    aria-label="{name_of(dog.id)} {if course == :stairs { "on the stairs" } else { "after the ball" }}"
  >
    <Hall/>
    if course == :stairs {
      <Stairs dog={@bones}/>
    } else {
      <g transform="scale(-1 1)"><Judge x={330.0 + @bones.bounds().width / 2.0}/></g>
      if not place.is_homeward {
        <circle
          class="ball"
          r={ball_radius}
          transform="translate({ball(@bones, @elapsed).text()})"
        />
      }
    }
    if ghost is some(first) {
      <g class="apparition" font-size={remark_size * @height}>
        <Runner dog={first} course={course} elapsed={@elapsed}/>
      </g>
    }
    <g class="contestant" font-size={remark_size * @height}>
      <Runner dog={dog} course={course} elapsed={@elapsed}/>
    </g>
  </svg>
  <p class="commentary" class.over={@is_over} role="status">
    if @is_over {
      {@trial.account()}
    } else if ghost is some(first) {
      "The ghost is {name_of(first.id)}, champion of {first_year}."
    } else {
      "Off we go."
    }
  </p>
}

view Runner(dog: Dog, course: Course, elapsed: F64) {
  live trial = attempt(course, dog.body)
  live bones = Skeleton(dog.body)

  now = @trial.after(elapsed)
  place = position(course, @bones, now.progress)
  swing = if now.doing == :moving { 1.0 } else { 0.0 }
  limp = swing * F64(100 - @trial.pace) / 16.0 * (tau * place.strides / 2.0).sin()
  is_puffing = now.doing != :moving and not @trial.rests.is_empty()
  mouth: Mouth = if place.is_homeward { :carrying } else if is_puffing { :panting } else { :closed }

  <g transform="translate({place.at.text()})">
    <g transform="rotate({limp - place.tilt}) scale({if place.is_homeward { -1 } else { 1 }} 1)">
      <Figure dog={dog} gait={Gait { phase: place.strides, swing }} mouth={mouth}/>
    </g>
    if now.doing == :resting {
      <text class="remark" y={remark_y(@bones, place)}>"huff… huff…"</text>
    } else if now.doing == :done and not @trial.is_finished() {
      <text class="remark" y={remark_y(@bones, place)}>"no more"</text>
    }
  </g>
}
