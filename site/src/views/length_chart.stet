// Shows the length chart, and the figures that go with it.
import ../bath { Bath }
import ../census { Census, Shape }
import ../chart { Bar, Chart }
import ../lab
import ../motion { steps_per_second }
import ../tally { Tally, molecules_of_shape }
import ./clock { minutes_and_seconds }
import ./history_chart { HistoryChart }
import ./tally_figures { TallyFigures }

pub view LengthChart() {
  live tips = lab.world.bath.bonds.beads.count(bead => bead.is_tip)
  live tally = Tally(lab.world.bath.census)

  <section class="chart">
    <h2>"Beads, by the length of their molecule"</h2>
    <Bars chart={lab.lengths} scale={lab.lengths.total()}/>
    <h2>"Their shapes, over time"</h2>
    <HistoryChart/>
    <ul class="legend">
      for shape in Shape.all {
        <li class="shape-{shape.name}">{legend_line(shape, lab.world.bath.census, lab.lengths)}</li>
      }
    </ul>
    <dl class="figures">
      <div><dt>"Beads in all"</dt><dd>{lab.lengths.total()}</dd></div>
      <div><dt>"Active tips"</dt><dd>{@tips}</dd></div>
      <div><dt>"Longest"</dt><dd>{@tally.longest}</dd></div>
      <div><dt>"Time"</dt><dd><BathClock/></dd></div>
    </dl>
    <TallyFigures tally={@tally}/>
  </section>
}

fn legend_line(shape: Shape, census: Census, chart: Chart) -> Text {
  beads = chart.beads_of_shape(shape)
  if shape == :single { return beads.with_noun(shape.noun, shape.plural) }
  "{molecules_of_shape(census, shape).with_noun(shape.noun, shape.plural)} with {beads} beads"
}

// A full track would be `scale` beads.
pub view Bars(chart: Chart, scale: Int) {
  <ol class="bars">
    for bar in Bar.all {
      <li>
        <span>{bar.label}</span>
        <div class="track">
          for shape in Shape.all {
            percent = F64(chart.beads_in_block(bar, shape)) * 100.0 / F64(max(scale, 1))
            <div class="shape-{shape.name}" style.width="{percent}%"></div>
          }
        </div>
        <b>{chart.beads_in_bar(bar)}</b>
      </li>
    }
  </ol>
}

view BathClock() {
  live seconds = F64(lab.world.bath.steps) / F64(steps_per_second)

  <time datetime="PT{@seconds.to_fixed(3)}S">{clock_face(lab.world.bath)}</time>
}

fn clock_face(bath: Bath) -> Text { minutes_and_seconds(bath.whole_seconds()) }
