// The phrases on offer, as buttons under their topics.
import ../rules/phrases { Phrase, Topic }

pub view PhraseBook(topics: [Topic], chosen: [Phrase], barred: [Phrase], on.pick: Phrase) {
  <div class="phrase-book">
    for topic in topics {
      <div class="topic topic-{topic.name}" role="group" aria-label={topic.label}>
        <h3>{topic.label}</h3>
        <div>
          for phrase in Phrase.all.filter(it => it.topic == topic) {
            <button
              type="button"
              class="phrase"
              aria-pressed={chosen.has(phrase)}
              disabled={barred.has(phrase)}
              on.click={on.pick(phrase)}
            >
              {phrase.words}
            </button>
          }
        </div>
      </div>
    }
  </div>
}
