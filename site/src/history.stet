// How the beads have been shared among the shapes, since the bath was mixed.
import ./census { Census }
import ./chart { Chart }

const most_charts = 80

// It keeps one chart for every `stride` steps. When that comes to too many, it drops every other
// one and doubles the stride, so it always reaches back to the start.
pub type History { pub readonly charts: List<Chart> = [], stride: Int = 15, steps: Int = 0 }

pub fn History.new() -> History { History {} }

pub fn History.step(edit self, census: Census) {
  if @steps % @stride == 0 { @charts.push(Chart(census)) }
  if @charts.size == most_charts {
    @charts = List.filled_by(most_charts / 2, index => @charts[2 * index])
    @stride *= 2
  }

  @steps += 1
}

// How many steps there are from the first chart to the last.
pub fn History.span(self) -> Int { max(@charts.size - 1, 0) * @stride }
