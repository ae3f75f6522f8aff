// A line over the tank, which says how a trial is going.
import ../lab
import ./clock { minutes_and_seconds }

pub view TrialStatus() {
  <div class="trial-status">
    if lab.world.trial is some(trial) {
      <b role="timer">"Trial: {minutes_and_seconds(trial.seconds_left(lab.world.bath))} left"</b>
      if trial.is_disturbed { <span class="badge warning" role="alert">"Disturbed"</span> }
    }
    <span role="status">
      if lab.just_recorded is some(number) {
        "Trial {number} is recorded. "
        <button class="link" on.click={show_results()}>"See the results"</button>
      }
    </span>
  </div>
}

fn show_results() {
  Window.focus("results")
  Window.scroll_to("results")
}
