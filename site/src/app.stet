import random
import ./art/figure { Likeness }
import ./rules/dogs { founder }

var dog = any_founder()

fn any_founder() -> dogs.Dog {
  var rng = random.new(Random.below(1 << 32))
  founder(0, edit rng)
}

view Page() {
  <main class="flow narrow"><Likeness dog={@dog}/></main>
}
