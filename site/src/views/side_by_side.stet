// Shows the results that a pupil has chosen, and what two of them say together.
import ../comparison { differences, fairness, variables }
import ../result_table { Record }
import ./length_chart { Bars }
import ./tally_figures { TallyFigures }

// The older result is first.
pub view SideBySide(chosen: [Record]) {
  live scale = chosen.map(record => record.outcome.chart.total()).max() else 0

  <section class="comparison" aria-label="Comparison">
    <div role="status">
      match chosen {
        [a, b] => <Judgment a={a} b={b}/>
        [] => <p class="muted">"Choose two rows to compare them."</p>
        [_] => <p class="muted">"Choose another row to compare with this one."</p>
        else => <p class="muted">
          "{chosen.size} rows are chosen. Choose just two to compare them."
        </p>
      }
    </div>
    if 1 <= chosen.size <= 2 {
      for record in chosen { <Side record={record} scale={@scale}/> }
      <p class="muted">"Beads, by the length of their molecule. A full bar is {@scale} beads."</p>
    }
  </section>
}

view Judgment(a: Record, b: Record) {
  (before, after) = (a.outcome.settings, b.outcome.settings)

  <h3>{fairness(a.outcome, b.outcome).label}</h3>
  <p class="reason">{reason(a, b)}</p>
  <ul class="differences">
    for setting in differences(before, after) {
      <li>"{setting.label}: {before.get(setting)} and {after.get(setting)}"</li>
    }
  </ul>
}

fn reason(a: Record, b: Record) -> Text {
  names = variables(a.outcome.settings, b.outcome.settings)
    .map(setting => "the {setting.label.lower_ascii()}")
  match fairness(a.outcome, b.outcome) {
    :repeat => if a.outcome.settings == b.outcome.settings {
      "No setting differs."
    } else {
      "Only the shuffle differs."
    }
    :fair => "It tests {names[0]}."
    :unfair => {
      var faults = [a, b]
        .filter(record => record.outcome.is_disturbed)
        .map(record => "Trial {record.number} was disturbed.")
      if names.size > 1 {
        faults.push(
          "Several settings differ: {names[..names.size - 1].join(", ")} and {names[names.size - 1]}."
        )
      }

      faults.join(" ")
    }
  }
}

view Side(record: Record, scale: Int) {
  outcome = record.outcome

  <article class="side">
    <h4>
      "Trial {record.number}"
      if outcome.is_disturbed { " " <span class="badge warning">"Disturbed"</span> }
    </h4>
    <TallyFigures tally={outcome.tally}>
      <div><dt>"Longest"</dt><dd>{outcome.tally.longest}</dd></div>
      <div><dt>"Beads in all"</dt><dd>{outcome.chart.total()}</dd></div>
      <div><dt>"Material"</dt><dd>{outcome.material.label}</dd></div>
    </TallyFigures>
    <Bars chart={outcome.chart} scale={scale}/>
  </article>
}
