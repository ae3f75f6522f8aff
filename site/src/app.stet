// The page: the tank, and a panel beside it.
import ./views/controls { Dials, PauseButton, Recipes }
import ./views/findings { Findings }
import ./views/length_chart { LengthChart }
import ./views/stage { Stage }
import ./views/toolbar { Toolbar }
import ./views/trial_form { TrialForm }

view Page() {
  <main class="lab dark">
    <Stage/>
    <Toolbar/>
    <aside class="panel">
      <header><h1>"Chains Joining Hands"</h1><PauseButton/></header>
      <LengthChart/>
      <Dials/>
      <Recipes/>
      <Findings/>
    </aside>
    <TrialForm/>
  </main>
}
