// A trial that's under way, and the result that it leaves.
import json { Json }
import ./bath { Bath }
import ./census { Census }
import ./chart { Chart }
import ./sample { Material, material_of_largest }
import ./settings { Settings }
import ./tally { Tally }

pub data Trial { settings: Settings, is_disturbed: Bool = false }

// With the clock, this always adds up to the trial's seconds.
pub fn Trial.seconds_left(self, bath: Bath) -> Int {
  claim 60 * (result - 1) < 60 * @settings.seconds - bath.steps <= 60 * result

  @settings.seconds - bath.whole_seconds()
}

// A trial's bath after this many steps, if nobody touches it. It's only for claims, which read a
// call that panics as none.
pub spec fn left_alone(settings: Settings, steps: Int) -> Bath? {
  if steps <= 0 {
    freshly_mixed(settings)
  } else {
    one_step_on(try left_alone(settings, steps - 1))
  }
}

fn freshly_mixed(settings: Settings) -> Bath? { settings.mix() }

fn one_step_on(bath: Bath) -> Bath? {
  var next = copy bath
  next.step()
  next
}

// A trial's result. It has no method that changes it.
pub type Outcome {
  pub readonly settings: Settings,
  pub readonly is_disturbed: Bool,
  pub readonly tally: Tally,
  pub readonly chart: Chart,
  pub readonly material: Material,
}

pub Outcome is Json

pub fn Outcome.new(trial: Trial, census: Census) -> Outcome {
  claim result.settings == trial.settings and result.is_disturbed == trial.is_disturbed
  claim result.tally == Tally(census) and result.chart == Chart(census)
  claim result.material == material_of_largest(census)
  claim result.chart.total() == census.members.size

  Outcome {
    settings: trial.settings,
    is_disturbed: trial.is_disturbed,
    tally: Tally(census),
    chart: Chart(census),
    material: material_of_largest(census),
  }
}
