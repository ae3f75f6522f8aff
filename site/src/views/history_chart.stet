// Shows the history as bands that are stacked from the bottom, with time running to the right.
import ../census { Shape }
import ../chart { Chart }
import ../lab
import ../motion { steps_per_second }
import ./clock { minutes_and_seconds }

pub view HistoryChart() {
  live charts = lab.world.history.charts
  live span = lab.world.history.span()

  <svg
    class="history"
    viewBox="0 0 100 100"
    preserveAspectRatio="none"
    role="img"
    aria-label="The share of beads in each shape, since the bath was mixed"
  >
    for shape in Shape.all {
      <path class="shape-{shape.name}" d={outline(@charts, shape)}/>
    }
  </svg>
  <ol class="axis" aria-label="Time, in minutes and seconds">
    for seconds, percent in ticks(@span) {
      <li style.left="{percent}%">{minutes_and_seconds(seconds)}</li>
    }
  </ol>
}

// Up to five round times, in seconds, and how far each is along a history of this many steps.
fn ticks(span: Int) -> Map<Int, F64> {
  last = span / steps_per_second
  var gap = [1, 2, 5, 10, 15, 30].first_where(round => last / round < 5) else 60
  while last / gap >= 5 { gap *= 2 }

  var found = Map<Int, F64>()
  for tick in 0..=last / gap {
    found[tick * gap] = 100.0 * F64(tick * gap * steps_per_second) / F64(max(span, 1))
  }

  found
}

// A band reaches down to the floor, and those of the later shapes are painted over it.
fn outline(charts: [Chart], shape: Shape) -> Text {
  var path = "M0 100"
  for index, chart in charts {
    beads = Shape.all[Int(shape)..].sum(later => chart.beads_of_shape(later))
    x = 100.0 * F64(index) / F64(max(charts.size - 1, 1))
    y = 100.0 - 100.0 * F64(beads) / F64(max(chart.total(), 1))
    path.add(" L{x.to_fixed(1)} {y.to_fixed(1)}")
  }

  path + " V100 Z"
}
