// The warmth and the coiling, which the two dials set.
pub type Percent = Int where 0 <= it <= 100

// A dial, a recipe and a trial all give a percentage, and the motion and the picture use the
// fraction, from 0 to 1. That's kept, since each bead needs it at every step.
pub type Level { pub readonly percent: Percent, pub readonly fraction: F32 }

pub fn Level.new(percent: Percent) -> Level { Level { percent, fraction: F32(percent) / 100 } }

pub data Conditions { warmth: Level = Level(50), coiling: Level = Level(30) }
