// A line over the tank, which says how a trial is going.
import ../lab
import ./clock { minutes_and_seconds }

pub view TrialStatus() {
  <div class="trial-status">
    if lab.world.trial is some(trial) {
      <b role="timer">"Trial: {minutes_and_seconds(trial.seconds_left(lab.world.bath))} left"</b>
      if trial.is_disturbed { <span class="badge warning" role="alert">"Disturbed"</span> }
    }
  </div>
}
