// The lobby's draft, which is kept in the browser apart from the club.
import storage
import ./rules/draft { Draft }

live saved = storage.slot("breed-standard-draft", Draft())

pub live draft: Draft = @saved.value

pub fn change(make_change: pure fn(edit Draft)) { @saved.change(make_change) }
