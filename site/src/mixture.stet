// What goes into a new bath, whether it's from a recipe or from a trial's settings.
import ./bath { Bath }
import ./conditions { Conditions }

pub data Mixture {
  plain: Size,
  starters: Size,
  stoppers: Size,
  branchers: Size,
  conditions: Conditions,
}

// The seed decides where the beads start, and all else that's left to chance.
pub fn Mixture.pour(self, seed: Int) -> Bath {
  var bath = Bath(seed)
  bath.conditions = @conditions
  bath.scatter(:starter, @starters)
  bath.scatter(:stopper, @stoppers)
  bath.scatter(:brancher, @branchers)
  bath.scatter(:plain, @plain)
  bath
}
