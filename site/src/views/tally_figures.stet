// Shows the figures that sum up a bath.
import ../tally { Tally }

// The children are any further figures.
pub view TallyFigures(tally: Tally, children: view() = view() {}) {
  <dl class="tally">
    <div><dt>"Molecules"</dt><dd>{tally.molecules}</dd></div>
    <div><dt>"Linked"</dt><dd>"{tally.linked_percent}%"</dd></div>
    <div><dt>"Average length"</dt><dd>{average_length(tally)}</dd></div>
    children()
  </dl>
}

pub fn average_length(tally: Tally) -> Text {
  tenths = tally.average_tenths else return "–"
  "{tenths / 10}.{tenths % 10}"
}
