// Shows the history as bands that are stacked from the bottom, with time running to the right.
import ../census { Shape }
import ../chart { Chart }
import ../lab

pub view HistoryChart() {
  live charts = lab.world.history.charts

  <svg
    class="history"
    viewBox="0 0 100 100"
    preserveAspectRatio="none"
    role="img"
    aria-label="The share of beads in each shape, since the bath was mixed"
  >
    for shape in Shape.all {
      <path class="shape-{shape.name}" d={outline(@charts, shape)}/>
    }
  </svg>
}

// A band reaches down to the floor, and those of the later shapes are painted over it.
fn outline(charts: [Chart], shape: Shape) -> Text {
  var path = "M0 100"
  for index, chart in charts {
    beads = Shape.all[Int(shape)..].sum(later => chart.beads_of_shape(later))
    x = 100.0 * F64(index) / F64(max(charts.size - 1, 1))
    y = 100.0 - 100.0 * F64(beads) / F64(max(chart.total(), 1))
    path.add(" L{x.to_fixed(1)} {y.to_fixed(1)}")
  }

  path + " V100 Z"
}
