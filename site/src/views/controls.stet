// The controls for the bath as a whole.
import icons { Icon }
import ../conditions { Percent }
import ../lab
import ../recipes { Recipe }
import ./double_click { SliderGuard }

pub view PauseButton() {
  <button
    class="icon ghost"
    aria-label={if lab.world.is_paused() { "Resume" } else { "Pause" }}
    on.click={lab.toggle_pause()}
  >
    <Icon name={if lab.world.is_paused() { icons.play } else { icons.pause }}/>
  </button>
}

pub view Dials() {
  <section class="dials">
    <Dial
      label="Warmth"
      percent={lab.world.bath.conditions.warmth.percent}
      on.turn={lab.set_warmth(value)}
    />
    <Dial
      label="Coiling"
      percent={lab.world.bath.conditions.coiling.percent}
      on.turn={lab.set_coiling(value)}
    />
  </section>
}

view Dial(label: Str, percent: Percent, on.turn: Percent) {
  <SliderGuard class="dial">
    <label>
      {label} <input type="range" min="0" max="100" value={percent} on.input={on.turn(value)}/>
    </label>
    // A screen reader has the number from the slider.
    <b aria-hidden="true">{percent}</b>
  </SliderGuard>
}

pub view Recipes() {
  <section>
    <h2>"Mix a new bath"</h2>
    <div class="recipes">
      for recipe in Recipe.all {
        <button class="small" on.click={lab.refill(recipe)}>{recipe.label}</button>
      }
    </div>
    <label class="demonstration">
      <input
        type="checkbox"
        role="switch"
        checked={lab.lesson is not none}
        on.change={lab.set_demonstrating(checked)}
      />
      "Demonstrate them in turn"
    </label>
  </section>
}
