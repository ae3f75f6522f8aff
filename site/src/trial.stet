// A trial that's under way, and the result that it leaves.
import json { Json }
import ./bath { Bath }
import ./census { Census }
import ./chart { Chart }
import ./sample { Material, material_of_largest }
import ./settings { Settings }
import ./tally { Tally }

pub data Trial { settings: Settings, is_disturbed: Bool = false }

// With the clock, this always adds up to the trial's seconds.
pub fn Trial.seconds_left(self, bath: Bath) -> Int { @settings.seconds - bath.whole_seconds() }

// A trial's result. It has no method that changes it.
pub type Outcome {
  pub readonly settings: Settings,
  pub readonly is_disturbed: Bool,
  pub readonly tally: Tally,
  pub readonly chart: Chart,
  pub readonly material: Material,
}

pub Outcome is Json

pub fn Outcome.new(trial: Trial, census: Census) -> Outcome {
  claim result.settings == trial.settings and result.is_disturbed == trial.is_disturbed
  claim result.tally == Tally(census) and result.chart == Chart(census)
  claim result.material == material_of_largest(census)
  claim result.chart.total() == census.members.size

  Outcome {
    settings: trial.settings,
    is_disturbed: trial.is_disturbed,
    tally: Tally(census),
    chart: Chart(census),
    material: material_of_largest(census),
  }
}
