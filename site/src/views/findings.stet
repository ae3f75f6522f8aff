// What the rod has found.
import ../lab
import ../sample { Sample }

fn explain(sample: Sample) -> Text {
  largest = sample.largest
  match sample.material {
    :drip if largest.size <= 1 => "Nothing here has linked up, so it runs like water."
    :drip => "The longest molecule here has only {largest.size} beads, too few to tangle."
    :fiber => "A {largest.shape().noun} of {largest.size} beads is long enough to spin a thread."
    :lump => "A net of {largest.size} beads, tied at {largest.forks} forks, springs back."
  }
}

pub view Verdict() {
  <div role="status">
    if lab.world.rod is some(rod) and rod.is_showing() and rod.sample is some(sample) {
      <div class="verdict" class.on-right={rod.tip.x < 0}>
        <h2>{sample.material.label}</h2>
        <p>{explain(sample)}</p>
      </div>
    }
  </div>
}
