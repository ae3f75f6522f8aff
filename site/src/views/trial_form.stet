// Where a trial is set up and started.
import ../bath { capacity }
import ../lab
import ../settings { Refusal, Setting, Settings, first_settings }

// The fields hold text, so that the page can say what's allowed whatever is typed.
var typed = texts_of(first_settings)
var refusal: Refusal? = none

fn texts_of(settings: Settings) -> List<Text> {
  Setting.all.map(setting => "{settings.get(setting)}")
}

pub fn fill(settings: Settings) {
  (@typed, @refusal) = (texts_of(settings), none)
  Window.focus("trial")
}

fn start() {
  settings = Settings.read(@typed) catch why {
    @refusal = why
    return
  }

  @refusal = none
  lab.start_trial(settings)
  Window.scroll_to("stage")
}

fn explain(why: Refusal) -> Text {
  match why {
    :not_allowed(wrong) => wrong
      .map(
        setting => "{setting.label} must be a whole number from {setting.least} to {setting.most.with_commas()}."
      )
      .join(" ")
    :bead_total(total) => "The four kinds of bead must add up to between 1 and {capacity.with_commas()}. These make {total.with_commas()}."
  }
}

pub view TrialForm() {
  <form id="trial" class="trial-form" aria-label="Set up a trial" tabindex="-1" on.submit={start()}>
    <header>
      <h2>"Run a trial"</h2>
      <p role="alert">
        if @refusal is some(why) { {explain(why)} }
      </p>
      if @refusal is none {
        <p class="muted">
          "Change one setting at a time. The shuffle decides all that's left to chance."
        </p>
      }
    </header>
    for setting in Setting.all {
      <label>
        {setting.label}
        // The tools and the dials have some of the same names.
        <input
          aria-label="{setting.label} in the trial"
          aria-invalid={@refusal is some(:not_allowed(wrong)) and wrong.has(setting)}
          inputmode="numeric"
          autocomplete="off"
          value={edit @typed[Int(setting)]}
        />
      </label>
    }
    <button class="primary">"Start the trial"</button>
  </form>
}
