// Baths that are ready to run, each of which grows into something different.
import ./bath { Bath }

pub const plain_beads = 850

pub table Recipe | label: Str     | starters: Size | stoppers: Size | branchers: Size | coiling: F32 {
  long_chains    | "Long chains"  | 7              | 0              | 0               | 0.1
  net            | "A net"        | 4              | 0              | 110             | 0.2
  loops          | "Loops"        | 30             | 0              | 0               | 0.9
  short_chains   | "Short chains" | 70             | 260            | 0               | 0.2
  only_beads     | "Only beads"   | 0              | 0              | 0               | 0.2
}

pub fn Recipe.mix(self, seed: Int) -> Bath {
  var mixed = Bath(seed)
  mixed.conditions.coiling = @coiling
  mixed.scatter(:starter, @starters)
  mixed.scatter(:stopper, @stoppers)
  mixed.scatter(:brancher, @branchers)
  mixed.scatter(:plain, plain_beads)
  mixed
}
