// Baths that are ready to run, each of which grows into something different.
import ./bath { Bath }
import ./conditions { Conditions, Level, Percent }
import ./mixture { Mixture }

pub const plain_beads = 850

pub table Recipe | label: Str | starters: Size | stoppers: Size | branchers: Size
    | coiling: Percent {
  long_chains  | "Long chains"  | 7  | 0   | 0   | 10
  net          | "A net"        | 4  | 0   | 110 | 20
  loops        | "Loops"        | 30 | 0   | 0   | 90
  short_chains | "Short chains" | 70 | 260 | 0   | 20
  only_beads   | "Only beads"   | 0  | 0   | 0   | 20
}

pub fn Recipe.mix(self, seed: Int) -> Bath {
  conditions = Conditions { coiling: Level(@coiling) }
  Mixture {
    plain: plain_beads,
    starters: @starters,
    stoppers: @stoppers,
    branchers: @branchers,
    conditions,
  }.pour(seed)
}
