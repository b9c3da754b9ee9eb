// How a dog gets on with the stairs and with a ball.
import ./health { Ailment, Trouble, examine, suffers_from, worst_strain }
import ./traits { Traits }

// Both courses are in six stages: six stairs, or three stretches out to the ball and three back.
pub const stages = 6
pub const meters_per_stretch = 2

// `stage_time` is what a sound dog takes over one stage, in milliseconds.
pub table Course | stage_time: Int | invitation: Str {
  stairs         | 450             | "Try the stairs"
  fetch          | 600             | "Play fetch"
}

// How long a dog stands panting each time that it stops, in milliseconds.
pub const rest_time = 1300

pub type Pace = Int where 30 <= it <= 100

// `reached` counts stages, and `pace` is a percentage of a sound dog's. `rests` has the stages
// after which the dog stops for breath.
pub data Trial {
  course: Course,
  reached: Int,
  pace: Pace,
  rests: List<Int>,
  troubles: List<Trouble>,
}

pub fn attempt(course: Course, body: Traits) -> Trial {
  claim result.course == course and 1 <= result.reached <= stages
  claim result.troubles == examine(body)

  // A dog is never seen to struggle without a trouble of that kind in the report, and a trouble
  // that's reported always shows.
  claim (result.pace < 100)
    == any trouble in result.troubles { trouble.ailment.function == :walking }
  claim (result.rests.size > 0)
    == any trouble in result.troubles { trouble.ailment.function == :breathing }
  claim if result.reached < stages { result.troubles.size > 0 }

  lameness = worst_strain(body, :walking)
  breathlessness = worst_strain(body, :breathing)

  // It's the legs that end a climb, and the lungs that end a game of fetch.
  reached = stages_managed(if course == :stairs { lameness } else { breathlessness })
  Trial {
    course,
    reached,
    pace: if lameness == 0 { 100 } else { max(30, 80 - lameness / 12) },
    rests: rests_needed(breathlessness, reached),
    troubles: examine(body),
  }
}

table stages_managed(strain: Int) -> Int {
  ..250    => 6
  250..400 => 5
  400..550 => 4
  550..700 => 3
  700..850 => 2
  else     => 1
}

// The stops are spread evenly along as much of the course as the dog manages.
fn rests_needed(breathlessness: Int, reached: Int) -> List<Int> {
  require 0 <= breathlessness <= 1000 and 1 <= reached <= stages
  claim (result.size > 0) == (breathlessness > 0)

  count = min(breathlessness.ceil_div(300), reached)
  List.filled_by(count, rest => ((rest + 1) * reached).ceil_div(count + 1))
}

pub fn Trial.is_finished(self) -> Bool { @reached == stages }

// What this dog takes over one stage, in milliseconds.
pub fn Trial.stage_time(self) -> Int { @course.stage_time * 100 / @pace }

// The whole attempt, in milliseconds.
pub fn Trial.time(self) -> Int { @reached * @stage_time() + @rests.size * rest_time }

pub type Doing = moving | resting | done

// `progress` is in stages.
pub data Instant { progress: F64, doing: Doing }

// Where the dog is, and what it's doing, some milliseconds into its attempt.
pub fn Trial.after(self, elapsed: F64) -> Instant {
  var left = elapsed
  stage_time = F64(@stage_time())
  for stage in 1..=@reached {
    if left < stage_time {
      return Instant { progress: F64(stage - 1) + left / stage_time, doing: :moving }
    }

    left -= stage_time
    pause = F64(@rests.count(rest => rest == stage) * rest_time)
    if left < pause { return Instant { progress: F64(stage), doing: :resting } }
    left -= pause
  }

  Instant { progress: F64(@reached), doing: :done }
}

// The steward's account of the attempt.
pub fn Trial.account(self) -> Text {
  seconds = "{(F64(@time()) / 1000.0).to_fixed(1)} seconds"
  outcome = match (@course, @is_finished()) {
    (:stairs, true) => "Climbs all {stages} stairs in {seconds}"
    (:stairs, false) => "Gives up after {@reached} of {stages} stairs"
    (:fetch, true) => "Brings the ball back in {seconds}"
    (:fetch, false) =>
      "Gives up after {@reached * meters_per_stretch} of {stages * meters_per_stretch} meters"
  }

  pace = if @pace < 100 { ", at {@pace}% of a sound dog's pace" } else { "" }
  stops = if @rests.is_empty() {
    ""
  } else {
    ", with {@rests.size.with_noun("stop", "stops")} for breath"
  }

  "{outcome}{pace}{stops}."
}
