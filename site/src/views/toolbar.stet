// The tools to choose from, and a line about the one that's in hand.
import icons { Icon }
import ../bonds { Bead }
import ../census { Molecule }
import ../lab
import ../tools { Tool }

table hint(tool: Tool) -> Str {
  :starters  => "Paint in starters. Each begins a chain, whose glowing tips grab passing beads."
  :stoppers  => "Tap a glowing tip to stop it, or paint in loose stoppers. Each has one hand, and ends growth."
  :branchers => "Paint in branchers. Each has three hands, and turns one tip into two."
  :beads     => "Paint in more two-handed beads, to feed the chains."
  :stir      => "Drag through the bath to stir it, or hold still to make a whirlpool."
  :snip      => "Drag across a chain to cut it. Both of the cut ends become active tips."
  :lens      => "Hold the lens over the bath, to see who is holding hands with whom."
  :rod       => "Tap the bath to dip the rod there. Will it draw out a drip, a fiber or a lump?"
}

table icon(tool: Tool) -> icons.Drawing {
  :starters  => icons.star
  :stoppers  => icons.square
  :branchers => icons.triangle
  :beads     => icons.circle
  :stir      => icons.tornado
  :snip      => icons.scissors
  :lens      => icons.search
  :rod       => icons.pipette
}

fn describe(bead: Bead, molecule: Molecule) -> Text {
  name = if bead.kind == :plain { "bead" } else { bead.kind.name }
  place = if molecule.size == 1 {
    "on its own"
  } else {
    "in a {molecule.shape().noun} of {molecule.size}"
  }

  hands = "{bead.partners.size} of {bead.kind.hands.with_noun("hand", "hands")} held"
  "A {name} {place}, with {hands}." + (if bead.is_tip { " It's an active tip." } else { "" })
}

pub view Toolbar() {
  <div class="toolbar">
    <div class="tools" role="group" aria-label="Tools">
      for tool in Tool.all {
        <button
          class="plain tool-{tool.name}"
          aria-pressed={lab.world.tool == tool}
          on.click={lab.choose(tool)}
        >
          <Icon name={icon(tool)}/>
          {tool.label}
        </button>
      }
    </div>
    <p class="hint">
      if lab.world.tool == :stoppers and lab.world.bath.is_full() {
        "The bath is full, but you can still tap a glowing tip to stop it."
      } else if lab.world.tool.paints is not none and lab.world.bath.is_full() {
        "The bath is full. Mix a new one to paint some more."
      } else if lab.world.tool == :lens and lab.world.bead_under_pointer() is some(id) {
        {describe(lab.world.bath.bonds.beads[id], lab.world.bath.census.molecule_of(id))}
      } else {
        {hint(lab.world.tool)}
      }
    </p>
  </div>
}
