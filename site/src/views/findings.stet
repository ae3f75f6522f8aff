// What the rod has found.
import shading { Vec2 }
import ../census { Shape }
import ../findings { Finding, Line }
import ../lab
import ../sample { Sample }

fn explain(sample: Sample) -> Text {
  largest = sample.largest
  match sample.material {
    :drip if largest.size <= 1 => "Nothing here has linked up, so it runs like water."
    :drip => "The longest molecule here has only {largest.size} beads, too few to tangle."
    :fiber => "A {largest.shape().noun} of {largest.size} beads is long enough to spin a thread."
    :lump => "A net of {largest.size} beads, tied at {largest.forks} forks, springs back."
  }
}

pub view Verdict() {
  <div role="status">
    if lab.world.rod is some(rod) and lab.world.verdict() is some(sample) {
      <div class="verdict" class.on-right={rod.tip.x < 0}>
        <h2>{sample.material.label}</h2>
        <p>{explain(sample)}</p>
      </div>
    }
  </div>
}

pub view FindingList() {
  live findings = lab.world.findings.latest

  <section>
    <h2>"Drawn out by the rod"</h2>
    if @findings.is_empty() {
      <p class="nothing-yet">"Nothing yet. Let some chains grow, and then dip the rod."</p>
    }
    <ol class="findings">
      for finding in @findings { <FindingCard finding={finding}/> }
    </ol>
  </section>
}

view FindingCard(finding: Finding) {
  live side = max(finding.sketch.map(line => line.from.y).max() else 0, 16).to_int_clamped() + 10

  <li>
    <svg viewBox="{-@side / 2} -6 {@side} {@side}" aria-hidden="true">
      <path class="rod" d="M0 -6 V0"/>
      for shape in Shape.all {
        <path class="shape-{shape.name}" d={path_of(finding.sketch, shape)}/>
      }
    </svg>
    <b>{finding.sample.material.label}</b>
    <span>"Longest {finding.sample.largest.size}"</span>
  </li>
}

fn path_of(lines: [Line], shape: Shape) -> Text {
  lines
    .filter(line => line.shape == shape)
    .map(line => "M{coordinates(line.from)} L{coordinates(line.to)}")
    .join(" ")
}

fn coordinates(at: Vec2) -> Text { "{F64(at.x).to_fixed(1)} {F64(at.y).to_fixed(1)}" }
