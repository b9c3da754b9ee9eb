// Why the vet finds nothing wrong with the foundation stock, whatever the seed. This is all proof.
import ./anatomy { scale }
import ./health { Ailment, suffers_from }
import ./traits { Trait, Traits, express }

pub proof fn founder_genes_are_sound(genes: Traits) {
  require every trait: Trait { genes.excess(trait) <= 2 * trait.spread }
  claim every ailment: Ailment { not suffers_from(express(genes), ailment) }

  prove every trait: Trait { express(genes).excess(trait) <= founder_range(trait) }

  founder_body_is_sound(express(genes))
}

// A founder's body is no farther than this from the ordinary, with the drag of its links.
spec fn founder_range(trait: Trait) -> Int {
  match trait {
    :muzzle => 140
    :lift | :spots | :shade => 170
    else => 110
  }
}

proof fn founder_body_is_sound(body: Traits) {
  require every trait: Trait { body.excess(trait) <= founder_range(trait) }
  claim every ailment: Ailment { not suffers_from(body, ailment) }

  prove 86 <= scale(body) <= 113
  prove every ailment: Ailment { not suffers_from(body, ailment) } by { cases ailment }
}
