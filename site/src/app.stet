import ./art/figure { Likeness }
import ./state
import ./views/lobby { Lobby }

view Page() {
  <div class="building light">
    if state.club is some(club) and state.book is some(book) {
      <main class="flow narrow">
        <h1>{club.breed}</h1>
        <Likeness dog={book.at(0).champion()}/>
      </main>
    } else {
      <Lobby on.found={state.save(value)}/>
    }
  </div>
}
