// The eight numbers that a trial is set up with, and how they're read from what a pupil types.
import ./bath { Bath, capacity }
import ./conditions { Conditions, Level, Percent }
import ./mixture { Mixture }
import ./recipes { Recipe, plain_beads }

pub table Setting | label: Str    | least: Int | most: Int {
  plain           | "Plain beads" | 0          | capacity
  starters        | "Starters"    | 0          | capacity
  stoppers        | "Stoppers"    | 0          | capacity
  branchers       | "Branchers"   | 0          | capacity
  warmth          | "Warmth"      | 0          | 100
  coiling         | "Coiling"     | 0          | 100
  seconds         | "Seconds"     | 5          | 120
  shuffle         | "Shuffle"     | 1          | 9999
}

type Beads = Int where 0 <= it <= 1500
type Seconds = Int where 5 <= it <= 120
type Shuffle = Int where 1 <= it <= 9999

pub data Settings {
  plain: Beads,
  starters: Beads,
  stoppers: Beads,
  branchers: Beads,
  warmth: Percent,
  coiling: Percent,
  seconds: Seconds,
  shuffle: Shuffle,
} where 1 <= plain + starters + stoppers + branchers <= 1500

pub const first_settings = Settings {
  plain: plain_beads,
  starters: Recipe.long_chains.starters,
  stoppers: Recipe.long_chains.stoppers,
  branchers: Recipe.long_chains.branchers,
  warmth: 50,
  coiling: Recipe.long_chains.coiling,
  seconds: 30,
  shuffle: 1,
}

pub fn Settings.get(self, setting: Setting) -> Int {
  match setting {
    :plain => @plain
    :starters => @starters
    :stoppers => @stoppers
    :branchers => @branchers
    :warmth => @warmth
    :coiling => @coiling
    :seconds => @seconds
    :shuffle => @shuffle
  }
}

pub fn Settings.beads(self) -> Int { @plain + @starters + @stoppers + @branchers }

// Some settings may be blank, unreadable or out of range. If none is, the beads may still come to
// too few or too many.
pub type Refusal = not_allowed(List<Setting>) | bead_total(Int)

// `typed` has a text for each setting, in order.
pub fn Settings.read(typed: [Text]) -> Settings fails Refusal {
  require typed.size == Setting.all.size
  claim if succeeds {
    every setting: Setting { whole_number(typed[Int(setting)]) == result.get(setting) }
  }

  Settings.from_numbers(typed.map(text => whole_number(text)))
}

fn Settings.from_numbers(numbers: [Int?]) -> Settings fails Refusal {
  require numbers.size == Setting.all.size

  // Nothing is refused that the type can hold.
  claim every wanted: Settings {
    if (every setting: Setting { numbers[Int(setting)] == wanted.get(setting) }) { succeeds }
  }

  claim if succeeds {
    every setting: Setting { numbers[Int(setting)] == result.get(setting) }
  }

  wrong = Setting.all.filter(setting => not setting.allows(numbers[Int(setting)]))
  if not wrong.is_empty() { fail Refusal.not_allowed(wrong) }

  [
    some(plain),
    some(starters),
    some(stoppers),
    some(branchers),
    some(warmth),
    some(coiling),
    some(seconds),
    some(shuffle),
  ] = numbers else panic("a blank isn't allowed")
  total = plain + starters + stoppers + branchers
  if not (1 <= total <= capacity) { fail Refusal.bead_total(total) }
  Settings { plain, starters, stoppers, branchers, warmth, coiling, seconds, shuffle }
}

fn Setting.allows(self, number: Int?) -> Bool { number is some(given) and @least <= given <= @most }

// The page writes 1,500 with a comma, so it reads one there too. Anywhere else it could be a
// decimal mark.
fn whole_number(typed: Str) -> Int? {
  text = typed.trim()
  number = try text.replace(",", "").to_int()
  if text.has(',') and text != number.with_commas() { none } else { number }
}

pub fn Settings.mix(self) -> Bath {
  claim result.steps == 0 and result.bonds.beads.size == @beads()
  claim every id, bead in result.bonds.beads {
    bead.partners.size == 0
      and bead.kind
        == if id < @starters {
          :starter
        } else if id < @starters + @stoppers {
          :stopper
        } else if id < @starters + @stoppers + @branchers {
          :brancher
        } else {
          :plain
        }
  }

  conditions = Conditions { warmth: Level(@warmth), coiling: Level(@coiling) }
  Mixture {
    plain: @plain,
    starters: @starters,
    stoppers: @stoppers,
    branchers: @branchers,
    conditions,
  }.pour(@shuffle)
}
