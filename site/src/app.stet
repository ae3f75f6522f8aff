// The page: the tank, a panel beside it, and the trials below.
import ./views/controls { Dials, PauseButton, Recipes }
import ./views/double_click
import ./views/findings { FindingList }
import ./views/length_chart { LengthChart }
import ./views/results { Results }
import ./views/stage { Stage }
import ./views/toolbar { Toolbar }
import ./views/trial_form { TrialForm }

view Page() {
  <main class="dark" on.pointerdown={double_click.note(event)}>
    <div class="lab">
      <Stage/>
      <Toolbar/>
      // Both halves of a double click on a dial have to turn it.
      <aside class="panel" on.pointerdown={double_click.do_not_note(event)}>
        <header><h1>"Chains Joining Hands"</h1><PauseButton/></header>
        <LengthChart/>
        <Dials/>
        <Recipes/>
        <FindingList/>
      </aside>
      <TrialForm/>
    </div>
    <Results/>
  </main>
}
