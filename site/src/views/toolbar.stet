// The tools to choose from, and a line about the one that's in hand.
import icons { Icon }
import ../lab
import ../tools { Tool }

table hint(tool: Tool) -> Str {
  :starters  => "Paint in starters. Each begins a chain, whose glowing tips grab passing beads."
  :stoppers  => "Paint in stoppers. Each has only one hand, so the tip that takes it grows no more."
  :branchers => "Paint in branchers. Each has three hands, and turns one tip into two."
  :beads     => "Paint in more two-handed beads, to feed the chains."
  :stir      => "Drag through the bath to stir it, or hold still to make a whirlpool."
  :snip      => "Drag across a chain to cut it. Both of the cut ends become active tips."
  :rod       => "Tap the bath to dip the rod there. Will it draw out a drip, a fiber or a lump?"
}

table icon(tool: Tool) -> icons.Drawing {
  :starters  => icons.star
  :stoppers  => icons.square
  :branchers => icons.triangle
  :beads     => icons.circle
  :stir      => icons.tornado
  :snip      => icons.scissors
  :rod       => icons.pipette
}

pub view Toolbar() {
  <div class="toolbar">
    <div class="tools" role="group" aria-label="Tools">
      for tool in Tool.all {
        <button
          class="plain tool-{tool.name}"
          aria-pressed={lab.world.tool == tool}
          on.click={lab.choose(tool)}
        >
          <Icon name={icon(tool)}/>
          {tool.label}
        </button>
      }
    </div>
    <p class="hint">
      if lab.world.tool.paints is not none and lab.world.bath.is_full() {
        "The bath is full. Mix a new one to paint some more."
      } else {
        {hint(lab.world.tool)}
      }
    </p>
  </div>
}
