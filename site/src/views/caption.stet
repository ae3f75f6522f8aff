// A line over the tank, which explains the lesson, or else says why nothing is growing.
import ../bath { capacity }
import ../bonds { Bead }
import ../lab
import ../lessons { Lesson }

table explain(lesson: Lesson) -> Str {
  :growing   => "A few starters share all the beads, so each chain grows long. Tap the bath to join in."
  :branching => "Each three-handed brancher makes a new tip, and tips that meet tie a net."
  :closing   => "When chains coil, their two tips meet, stop growing and close a loop."
  :stopping  => "With one-handed stoppers everywhere, no chain grows for long."
}

table remedy(has_supply: Bool, has_tips: Bool, is_full: Bool) -> Str {
  true  | true  | _     => ""
  true  | false | false => "No tip is active. Paint in a starter, or snip a chain."
  true  | false | true  => "No tip is active, and the bath is full. Snip a chain, or mix a new bath."
  false | _     | false => "The supply has run out. Dip the rod, or paint in more beads."
  false | _     | true  => "The supply has run out, and the bath is full. Dip the rod, or mix a new bath."
}

fn advice(beads: [Bead]) -> Str {
  remedy(beads.any(bead => bead.is_loose()), beads.any(bead => bead.is_tip), beads.size == capacity)
}

pub view Caption() {
  <p class="caption" class.faded={lab.world.rod is not none}>
    if lab.lesson is some(lesson) {
      {explain(lesson)}
    } else {
      {advice(lab.world.bath.bonds.beads)}
    }
  </p>
}
