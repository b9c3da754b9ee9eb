import test_tabs { css }
import ../rules/health { proportion }
import ../rules/helpers {
  book_for, book_of, century_of, classic, club_of, farm_males, in_time, outcrossed, rescued,
  shunned, too_late,
}
import ../rules/names { name_of }
import ../rules/standard { Amendment }
import ../visits { open_club }

with test_tabs

test "the century ends with a verdict, and the dog that an amendment prevented" {
  tab = open_club(club_of(classic, in_time))
  tab.click("See how the century turned out")
  expect tab.texts(css(".finale h2")) == ["Back from the brink"]
  expect tab.is_visible("In 2025, the vet passes 24 of the 24 dogs as sound.")
  expect tab.texts(css(".finale h3"))
    == ["What you started with", "What you got", "Had you never amended"]
  (book, prevented) = (book_of(classic, in_time), century_of(classic).at(5).champion())
  expect tab.texts(css(".finale figcaption")) == [
    "{name_of(book.generations[0].champion().id)}, 1925",
    "{name_of(book.generations[50].champion().id)}, 2025",
    "{name_of(prevented.id)}, 2025",
  ]
  plaques = tab.texts(css(".finale .plaque"))
  expect plaques[1] == "Breathes and walks freely."
  expect plaques[2].starts_with(
    "Snores while awake: muzzle {proportion(prevented.body, :flat_face)}% of skull"
  )
  tab.click("2005")
  expect tab.count(css(".finale")) == 0
}

test "a founder who never amended has nothing to compare with" {
  tab = open_club(club_of(classic, [none, none, none, none, none]))
  tab.click("Portrait gallery")
  expect tab.texts(css(".finale h2")) == ["Exactly what you asked for"]
  expect tab.is_visible("In 2025, the vet passes 0 of the 24 dogs as sound.")
  expect tab.count(css(".finale .painting")) == 2
}

test "a harmless century ends with every dog sound, mild plaques and no charts" {
  tab = open_club(club_of([:noble_muzzle], [none, none, none, none, none]))
  expect tab.is_visible("This is the top floor. The standard is out of your hands.")
  tab.click("See how the century turned out")
  expect tab.is_visible("In 2025, the vet passes 24 of the 24 dogs as sound.")
  expect tab.texts(css(".gallery > ol :is(figcaption, .exaggerations)"))[2..6]
    == ["Dudley II, 1935", "No great exaggeration.", "Toffee IV, 1945", "Much longer nose."]
  expect tab.texts(css(".gallery h2"))
    == ["A century, and little harm done", "A champion for every decade"]
  expect tab.count(css(".trend")) == 0
}

test "a late amendment that mends some of the breed leaves it sound in places" {
  amendments: List<Amendment?> = [none, none, none, none, :reword(:luxurious_coat, :sound_gait)]
  tab = open_club(club_of([:luxurious_coat], amendments))
  tab.click("Portrait gallery")
  expect tab.texts(css(".finale h2")) == ["Sound in places"]
  expect tab.is_visible("In 2025, the vet passes 15 of the 24 dogs as sound.")
  expect tab.texts(css(".finale :is(h3, figcaption, .plaque)"))[3..] == [
    "What you got",
    "Digby XVII, 2025",
    "Breathes and walks freely.",
    "Had you never amended",
    "Crumpet XVII, 2025",
    "Trips over the coat: coat 105% of leg",
  ]
}

test "a club that turned to the vet, and has no sound dog to show for it, was too late" {
  tab = open_club(club_of(classic, too_late))
  tab.click("Portrait gallery")
  expect tab.texts(css(".finale h2")) == ["Too little, too late"]
  expect tab.is_visible("In 2025, the vet passes 0 of the 24 dogs as sound.")
  expect tab.texts(css(".finale figcaption"))[1] == "Pearl XVII, 2025"
  expect tab.texts(css(".finale .plaque"))[1].contains("back 4.6 times leg")
}

test "a founder who only outcrossed is shown the dog that there would have been without it" {
  tab = open_club(shunned(sire: each(farm_males)))
  tab.click("Portrait gallery")
  expect tab.texts(css(".finale h2")) == ["Exactly what you asked for"]
  expect tab.texts(css(".finale h3"))
    == ["What you started with", "What you got", "Had you never outcrossed"]
  expect tab.texts(css(".finale figcaption"))[2] == "Agatha XVII, 2025"
  expect tab.count(css(".exhibits > :nth-child(3) .ailing")) == 5
}

test "never outcrossing keeps the amendments, and never amending keeps the outcross" {
  sire = each(farm_males)
  tab = open_club(outcrossed(club_of(classic, too_late), 1985, sire: sire))
  tab.click("Portrait gallery")
  expect tab.texts(css(".finale h3"))[2..] == ["Had you never amended", "Had you never outcrossed"]
  unamended = book_for(shunned(sire: sire)).at(5).champion()
  expect tab.texts(css(".finale figcaption"))[2..]
    == ["{name_of(unamended.id)}, 2025", "Pearl XVII, 2025"]
  expect tab.texts(css(".finale .plaque"))[3].contains("back 4.6 times leg")
}

test "the finale gives large proportions as multiples" {
  tab = open_club(rescued())
  tab.click("Portrait gallery")
  expect tab.texts(css(".finale figcaption"))[2..] == ["Nutmeg XVII, 2025", "Pearl XVII, 2025"]
  plaques = tab.texts(css(".finale .plaque"))
  expect plaques[2].contains("skin fold 3 times muzzle")
  expect plaques[2].contains("back 17.6 times leg") and plaques[3].contains("back 4.6 times leg")
}
