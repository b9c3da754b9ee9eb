// The stud book: any dog's pedigree, and the results of the show at which it was judged.
import fields
import extra/data_table
import ../art/figure { Likeness }
import ../rules/calendar { year_of }
import ../rules/dogs { DogId, Entry, dogs_per_generation }
import ../rules/names { name_of }
import ../rules/pedigrees { founders_behind, pedigree, puppy_count }
import ../rules/phrases { marks_text }
import ../rules/studbook { Studbook }
import ./dog_labels { FarmBlood, standing }

const pedigree_depth = 3

// `start` is the dog that was in the ring, and no later show than its own can be looked up.
pub view Records(book: Studbook, start: DogId) {
  var subject = start

  <div class="records">
    <section class="panel" aria-labelledby="pedigree">
      <header>
        <h2 id="pedigree" tabindex="-1">"The pedigree of {name_of(@subject)}"</h2>
        <select
          aria-label="Year of the show"
          value={@subject.generation}
          on.change={@subject = book.generations[value].champion().id}
        >
          for number in 0..=start.generation { <option value={number}>{year_of(number)}</option> }
        </select>
      </header>
      <Pedigree book={book} subject={@subject} on.choose={@subject = value}/>
    </section>
    <Results
      book={book}
      subject={@subject}
      on.choose={
        @subject = value
        Window.focus("pedigree")
      }
    />
  </div>
}

view Pedigree(book: Studbook, subject: DogId, on.choose: DogId) {
  live rows = pedigree(book, subject, pedigree_depth)

  <p class="hint lineage">
    if subject.generation == 0 {
      "{name_of(subject)} is foundation stock, and came from a farm. The stud book begins here."
    } else {
      "{name_of(subject)} descends from {founders_behind(book, subject)} of the "
      "{dogs_per_generation} foundation dogs. Choose an ancestor to go further back. "
      "A dog that appears more than once is shaded."
    }
  </p>
  <div class="pedigree">
    for depth, row in @rows key depth {
      <ol aria-label={["The dog", "Parents", "Grandparents", "Great-grandparents"][depth]}>
        for i, id in row key i {
          <li>
            <button
              class="plain"
              class.repeated={row.count(it => it == id) > 1}
              on.click={on.choose(id)}
            >
              <Likeness dog={book.dog(id)}/>
              <span class="name">{name_of(id)}</span>
              <small>{standing(book.generations[id.generation], book.dog(id))}</small>
              <FarmBlood dog={book.dog(id)}/>
            </button>
          </li>
        }
      </ol>
    }
  </div>
}

data Result {
  entry: Entry,
  place: Int,
  name: Text,
  marks: Int,
  sire: Text,
  dam: Text,
  puppies: Int?,
}

Result is fields.Fields

fn results(book: Studbook, number: Size) -> List<Result> {
  show = book.generations[number]
  show.ranking().map(dog => Result {
    entry: dog.id.entry,
    place: show.place(dog),
    name: name_of(dog.id),
    marks: show.points(dog),
    sire: dog.parents.map(it => name_of(it.sire)) else "—",
    dam: dog.parents.map(it => name_of(it.dam)) else "—",
    puppies: puppy_count(book, dog.id),
  })
}

view Results(book: Studbook, subject: DogId, on.choose: DogId) {
  live rows = results(book, subject.generation)
  live columns = [
    data_table.column("place", "Place", numeric: true),
    data_table.column("name", "Name"),
    data_table.column("marks", "Marks", numeric: true),
    data_table.column("sire", "Sire"),
    data_table.column("dam", "Dam"),
    data_table.column("puppies", "Puppies", numeric: true),
  ]
  live table = data_table.table(@rows, row => row.name, @columns, default_sort: "place")

  // The subject may be a farm dog, but the results are always the club's.
  fn entered(row: Result) -> DogId { DogId { generation: subject.generation, entry: row.entry } }

  clauses = book.generations[subject.generation].standard.clauses

  <section class="panel results" aria-labelledby="results">
    <h2 id="results">"The show of {year_of(subject.generation)}"</h2>
    <p class="hint">"Judged for {clauses.map(phrase => "“{phrase.words}”").join(", ")}."</p>
    <data_table.Table table={@table} label="Results" cards={false}>
      view cell(row, field) {
        match field {
          "name" => <button
            class="link"
            aria-current={entered(row) == subject}
            on.click={on.choose(entered(row))}
          >
            {row.name}
          </button>
          "marks" => "{marks_text(row.marks)}"
          "puppies" if row.puppies is none => "not yet"
          else => "{@table.cell_text(row, field)}"
        }
      }
    </data_table.Table>
  </section>
}
