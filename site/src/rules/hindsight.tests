import ./helpers { book_of, century_of, classic }

test "a breed that stays sound has no trends" {
  expect trends(book_of([:rich_color], [none]).generations).is_empty()
}

test "a trend covers every generation, including those from before the trouble" {
  [flat_face, ..] = trends(book_of([:shorter_nose], [none]).generations) else panic("no trend")
  expect flat_face.ailment == :flat_face and flat_face.percents.size == 11
  expect flat_face.percents[0] >= 40 > flat_face.percents[10]
}

test "the verdict depends on the end, and on the way there" {
  repented = book_of(classic, [
    none, none, :reword(:shorter_nose, :easy_breath), :reword(:level_back, :sound_gait), none,
  ])
  expect verdict_on(repented.generations) == "Back from the brink"
  expect verdict_on(century_of(classic).generations) == "Exactly what you asked for"
  moderate = book_of([:rich_color], [none, :reword(:rich_color, :no_excess), none, none, none])
  expect verdict_on(moderate.generations) == "A century, and little harm done"
  expect verdict(19, 19) == "Sound in places"
}

test "the verdict goes by the very last generation" {
  history = century_of(classic).generations
  expect history[7..=12].map(sound_count) == [21, 18, 11, 6, 1, 0]
  expect [7, 8, 11, 12].map(last => verdict_on(history[..=last])) == [
    "A century, and little harm done",
    "Sound in places",
    "Sound in places",
    "Exactly what you asked for",
  ]
}

test verdict {
  20, 12 => "A century, and little harm done"
  20, 11 => "Back from the brink"
  1, 0   => "Sound in places"
  0, 0   => "Exactly what you asked for"
}
