// A line over the tank, which explains the lesson, or else says why nothing is growing.
import ../bonds { Bead }
import ../lab
import ../lessons { Lesson }

table explain(lesson: Lesson) -> Str {
  :growing   => "A few starters share all the beads, so each chain grows long. Tap the bath to join in."
  :branching => "Each three-handed brancher makes a new tip, and tips that meet tie a net."
  :closing   => "When chains coil, their two tips meet, stop growing and close a loop."
  :stopping  => "With one-handed stoppers everywhere, no chain grows for long."
}

fn advice(beads: [Bead]) -> Str {
  if not beads.any(bead => bead.is_loose()) {
    return "The supply has run out. Dip the rod, or paint in more beads."
  }

  if not beads.any(bead => bead.is_tip) {
    return "No tip is active. Paint in a starter, or snip a chain."
  }

  ""
}

pub view Caption() {
  <p class="caption" class.faded={lab.world.rod is not none}>
    if lab.lesson is some(lesson) {
      {explain(lesson)}
    } else {
      {advice(lab.world.bath.bonds.beads)}
    }
  </p>
}
