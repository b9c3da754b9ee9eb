import ./traits { Level, Trait, ordinary }

fn pug() -> Traits { ordinary().changing(:muzzle, 100) }

fn dachshund() -> Traits { ordinary().changing(:legs, 100).changing(:back, 800) }

test "a sound dog finishes both courses without a pause" {
  expect attempt(:stairs, ordinary()).account() == "Climbs all 6 stairs in 2.7 seconds."
  expect attempt(:fetch, ordinary()).account() == "Brings the ball back in 3.6 seconds."
}

test "a flat face pants up the stairs, and gives up on the ball" {
  expect attempt(:stairs, pug()).account()
    == "Climbs all 6 stairs in 5.3 seconds, with 2 stops for breath."
  expect attempt(:fetch, pug()).account()
    == "Gives up after 6 of 12 meters, with 2 stops for breath."
}

test "a long spine is slow after the ball, and gives up on the stairs" {
  // The back is 782% of the leg, where 320% is sound, so the strain is 591.
  expect attempt(:fetch, dachshund()).account()
    == "Brings the ball back in 11.6 seconds, at 31% of a sound dog's pace."
  expect attempt(:stairs, dachshund()).account()
    == "Gives up after 3 of 6 stairs, at 31% of a sound dog's pace."
}

test "the worse the trouble, the sooner a dog gives up, and the more slowly it goes" {
  strains = [0, 249, 250, 399, 400, 549, 550, 699, 700, 849, 850, 1000]
  expect strains.map(stages_managed) == [6, 6, 5, 5, 4, 4, 3, 3, 2, 2, 1, 1]
  expect [1, 300, 301, 601, 901].map(strain => rests_needed(strain, 6).size) == [1, 1, 2, 3, 4]
  expect attempt(:stairs, dachshund().changing(:legs, 0)).pace == 30
}

test "a dog stands still while it rests" {
  trial = attempt(:stairs, pug())
  expect trial.rests == [2, 4]
  expect trial.after(225.0) == Instant { progress: 0.5, doing: :moving }
  expect trial.after(2199.0) == Instant { progress: 2.0, doing: :resting }
  expect trial.after(2425.0) == Instant { progress: 2.5, doing: :moving }
}

test "any dog's attempt ends just when the steward says" (course: Course, levels: [Level; 16]) {
  trial = attempt(course, Traits.from(trait => levels[Int(trait)]))
  expect trial.after(F64(trial.time() - 1)).doing != :done
  expect trial.after(F64(trial.time())) == Instant { progress: F64(trial.reached), doing: :done }
}
