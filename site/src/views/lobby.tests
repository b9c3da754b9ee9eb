import test_tabs { BrowserTab, css, open_tab, wait }
import ../rules/helpers { classic, club_of }
import ../visits { record_of, save_elsewhere, start_over }

with test_tabs

const sign = "Sign it, and step into the elevator"

test "a standard needs a clause, and lists its clauses in the order they were chosen" {
  tab = open_tab("/")
  expect tab.is_disabled(sign) and tab.count(css(".dog")) == 3
  tab.click("a level back")
  tab.click("a shorter nose")
  tab.click("a merry tail")
  expect tab.texts(css(".draft .words")) == ["a level back", "a shorter nose", "a merry tail"]
  tab.click("Remove a shorter nose")
  tab.click(css(".phrase", text: "a merry tail"))
  expect tab.texts(css(".draft .words")) == ["a level back"] and not tab.is_disabled(sign)
}

test "a sixth clause has to wait for room" {
  tab = open_tab("/")
  for words in [
    "a level back", "a shorter nose", "a merry tail", "a rich color", "a sturdy build",
  ] {
    tab.click(words)
  }

  expect tab.is_disabled("a compact body")
  expect tab.is_visible("The standard is full. Remove a clause to make room.")
  tab.click("Remove a rich color")
  expect not tab.is_disabled("a compact body")
}

test "a surprise is three clauses, however often it's asked for" {
  tab = open_tab("/")
  tab.click("Surprise me")
  tab.click("Surprise me")
  expect tab.count(css(".draft .words")) == 3
}

test "a club keeps its name after a reload" {
  tab = open_tab("/")
  tab.type("Name of the breed", "  Sofa Hound ")
  tab.click("a level back")
  tab.click(sign)
  wait(5s)
  tab.reload()
  expect tab.texts(css("h1")) == ["Sofa Hound"]
}

test "a name that's only spaces gives way to the one that the field was suggesting" {
  tab = open_tab("/")
  suggested = tab.attribute("Name of the breed", "placeholder") else panic("no suggestion")
  tab.type("Name of the breed", "   ")
  tab.click("a merry tail")
  tab.click(sign)
  wait(5s)
  expect tab.texts(css("h1")) == [suggested]
}

test "the lobby offers just the phrases that can found a club" {
  founding = Phrase.all.filter(phrase => club_of([phrase], [none]).studbook() is not none)
  expect open_tab("/").texts(css(".phrase")) == founding.map(phrase => "{phrase.words}")
}

test "a standard that hasn't been signed yet outlasts a reload" {
  tab = open_tab("/")
  tab.type("Name of the breed", "Sofa Hound")
  tab.click("a level back")
  tab.click("a merry tail")
  tab.reload()
  expect tab.value("Name of the breed") == "Sofa Hound"
  expect tab.texts(css(".draft .words")) == ["a level back", "a merry tail"]
}

type Mishap =
  | reloaded
  | closed
  | reloaded_as_the_doors_close
  | breed_from_elsewhere
  | overtaken
  | signed_with_storage_full

// Returns a tab that's back in the lobby.
fn suffer(tab: BrowserTab, mishap: Mishap) -> BrowserTab {
  if mishap is :reloaded_as_the_doors_close | :overtaken { tab.click(sign) }
  match mishap {
    :reloaded | :reloaded_as_the_doors_close => tab.reload()
    :signed_with_storage_full => {
      tab.set_storage_full(true)
      tab.click(sign)
      wait(5s)
      tab.reload()
    }
    :closed => {
      tab.close()
      return open_tab("/")
    }
    :breed_from_elsewhere | :overtaken => {
      save_elsewhere(tab, record_of(club_of(classic, [none])))
      wait(1s)
      start_over(tab)
    }
  }

  tab
}

fn written(tab: BrowserTab) -> List<Text> {
  [tab.value("Name of the breed")].list() + tab.texts(css(".draft .words"))
}

test "whatever is written in the lobby is kept through any mishap" {
  (mishap, last_step) =
    (each(Mishap.all), each("a rich color", "Remove a merry tail", "Surprise me"))
  tab = open_tab("/")
  tab.type("Name of the breed", "Chien très long ")
  for label in ["a level back", "a merry tail", last_step] { tab.click(label) }
  before = written(tab)
  expect before.size >= 2 and written(suffer(tab, mishap)) == before
}

test "once a standard is on record, the next breed begins with a blank sheet" {
  tab = open_tab("/")
  tab.type("Name of the breed", "Sofa Hound")
  tab.click("a level back")
  tab.click(sign)
  wait(5s)
  start_over(tab)
  expect written(tab) == [""]
}
