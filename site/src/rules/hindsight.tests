import ./helpers { book_of, century_of, classic, in_time }
import ./phrases { Phrase }

test "a breed that stays sound has no trends" {
  expect trends(book_of([:rich_color], [none]).generations).is_empty()
}

test "a trend covers every generation, including those from before the trouble" {
  [flat_face, ..] = trends(book_of([:shorter_nose], [none]).generations) else panic("no trend")
  expect flat_face.ailment == :flat_face and flat_face.percents.size == 11
  expect flat_face.percents[0] >= 40 > flat_face.percents[10]
}

test "the verdict depends on the end, and on the way there" {
  expect verdict_on(book_of(classic, in_time).generations) == "Back from the brink"
  expect verdict_on(century_of(classic).generations) == "Exactly what you asked for"
  moderate = book_of([:rich_color], [none, :reword(:rich_color, :no_excess), none, none, none])
  expect verdict_on(moderate.generations) == "A century, and little harm done"
  expect verdict(19, 19, false) == "Sound in places"
}

test "the verdict goes by the very last generation" {
  history = century_of(classic).generations
  expect history[7..=12].map(sound_count) == [21, 18, 11, 6, 1, 0]
  expect [7, 8, 11, 12].map(last => verdict_on(history[..=last])) == [
    "A century, and little harm done",
    "Sound in places",
    "Sound in places",
    "Exactly what you asked for",
  ]
}

test "with no sound dog, it's too late just if the last standard has one of the vet's phrases" {
  phrase = each(Phrase.easy_breath, :sound_gait, :no_excess)
  late = book_of(classic, [none, none, none, none, :add(phrase)])
  expect verdict_on(late.generations) == "Too little, too late"
  relapsed = book_of(classic, [none, none, none, :add(phrase), :strike(phrase)])
  expect verdict_on(relapsed.generations) == "Exactly what you asked for"
}

test verdict {
  20, 12, false => "A century, and little harm done"
  20, 12, true  => "A century, and little harm done"
  20, 11, false => "Back from the brink"
  20, 11, true  => "Back from the brink"
  1, 0, false   => "Sound in places"
  1, 0, true    => "Sound in places"
  0, 0, false   => "Exactly what you asked for"
  0, 0, true    => "Too little, too late"
}
