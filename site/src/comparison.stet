// Whether two results make a fair test.
import ./settings { Setting, Settings }
import ./trial { Outcome }

pub table Fairness | label: Str {
  repeat           | "A repeat"
  fair             | "A fair test"
  unfair           | "Not a fair test"
}

// The settings that differ, including the shuffle.
pub fn differences(a: Settings, b: Settings) -> List<Setting> {
  claim every setting: Setting { result.has(setting) == (a.get(setting) != b.get(setting)) }

  Setting.all.filter(setting => a.get(setting) != b.get(setting))
}

// What a pair of trials puts to the test. The shuffle is only chance.
pub fn variables(a: Settings, b: Settings) -> List<Setting> {
  differences(a, b).filter(setting => setting != :shuffle)
}

pub fn fairness(a: Outcome, b: Outcome) -> Fairness {
  spec is_clean = not a.is_disturbed and not b.is_disturbed
  claim (result == :repeat) == (is_clean and changes_between(a.settings, b.settings) == 0)
  claim (result == :fair) == (is_clean and changes_between(a.settings, b.settings) == 1)

  // Nobody is told to trust a comparison that has a disturbed trial in it.
  claim if a.is_disturbed or b.is_disturbed { result == :unfair }

  if a.is_disturbed or b.is_disturbed { return :unfair }
  match variables(a.settings, b.settings).size {
    0 => :repeat
    1 => :fair
    else => :unfair
  }
}

// This goes by the fields, so that it shares no list or lookup with the code.
spec fn changes_between(a: Settings, b: Settings) -> Int {
  Int(a.plain != b.plain)
    + Int(a.starters != b.starters)
    + Int(a.stoppers != b.stoppers)
    + Int(a.branchers != b.branchers)
    + Int(a.warmth != b.warmth)
    + Int(a.coiling != b.coiling)
    + Int(a.seconds != b.seconds)
}
