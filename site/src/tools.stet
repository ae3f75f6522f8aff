// What a pupil can hold, and what each thing does to the bath.
import shading { Vec2, direction, fract, sqrt }
import ./bath { Bath }
import ./bonds { Bead, Kind }
import ./changes { has_only_been_cut, has_only_gained_beads, has_only_stopped }
import ./geometry { distance_to_segment }
import ./motion { step_seconds }
import ./rod

// What can press a tool. Each finger, pen or mouse has its own id.
pub type Input = pointer(id: Int) | keys

// A brush puts down `dab_size` beads of one kind at a time, within its radius.
pub table Tool | label: Str    | radius: F32 | paints: Kind? | dab_size: Size {
  starters     | "Starters"    | 7           | :starter      | 1
  stoppers     | "Stoppers"    | 6           | :stopper      | 4
  branchers    | "Branchers"   | 6           | :brancher     | 2
  beads        | "Beads"       | 7           | :plain        | 12
  stir         | "Stir"        | 12          | none          | 0
  snip         | "Snip"        | 1.6         | none          | 0
  lens         | "Lens"        | 6.5         | none          | 0
  rod          | "Dip the rod" | rod.reach   | none          | 0
}

// Only the scissors cut, a brush only adds beads of its own kind, and the rest change nothing.
pub spec fn Tool.may_do(self, before: [Bead], after: [Bead]) -> Bool {
  match self {
    :starters => has_only_painted(:starter, before, after)
    :stoppers => has_only_painted(:stopper, before, after)
    :branchers => has_only_painted(:brancher, before, after)
    :beads => has_only_painted(:plain, before, after)
    :snip => has_only_been_cut(before, after)
    :stir | :lens | :rod => identical(after, before)
  }
}

// A press of the stopper brush stops a tip, if there's one in its ring, and does nothing else.
pub spec fn Tool.may_do_at_press(self, at: Vec2, before: Bath, after: Bath) -> Bool {
  stopper_ring_radius: F32 = 6  // The claim keeps its own copy, so a slip in the table would show.
  if self == :stoppers and before.nearest_tip(at, stopper_ring_radius) is some(tip) {
    has_only_stopped(tip, before.bonds.beads, after.bonds.beads)
      and identical(after.bodies, before.bodies)
  } else {
    @may_do(before.bonds.beads, after.bonds.beads)
  }
}

spec fn has_only_painted(kind: Kind, before: [Bead], after: [Bead]) -> Bool {
  has_only_gained_beads(before, after)
    and every id in before.size..after.size { after[id].kind == kind }
}

// A brush makes another dab when it has moved this far, or been held this long.
const dab_spacing: F32 = 11
const dab_seconds: F32 = 0.45

// One use of a tool, from the press to the release. `progress` counts up to 1 between dabs.
pub type Stroke { pub readonly tool: Tool, at: Vec2, progress: F32 = 0, painted: Int = 0 }
  claim every method { @tool == old @tool }

pub fn Stroke.begin(tool: Tool, at: Vec2, edit bath: Bath) -> Stroke {
  claim result.tool == tool and tool.may_do_at_press(at, old bath, bath)

  // Stopping a tip takes the place of the first dab, and the later ones fall where they would have.
  if tool == :stoppers and bath.nearest_tip(at, tool.radius) is some(tip) {
    bath.stop(tip)
    return Stroke { tool, at, painted: tool.dab_size }
  }

  var stroke = Stroke { tool, at }
  stroke.dab(edit bath)
  if tool == :snip { snip_along(at, at, edit bath) }
  stroke
}

// Carries the stroke on for one step, to where the pointer is now.
pub fn Stroke.extend(edit self, to: Vec2, edit bath: Bath) {
  claim @tool.may_do(old bath.bonds.beads, bath.bonds.beads)

  moved = to - @at
  if @tool == :snip { snip_along(@at, to, edit bath) }
  @at = to
  if @tool == :stir { bath.stir(to, @tool.radius, moved / step_seconds) }

  @progress += moved.length() / dab_spacing + step_seconds / dab_seconds
  if @progress >= 1 {
    @progress = 0
    @dab(edit bath)
  }
}

// The first bead lands right under the pointer, and the rest fall like the seeds of a sunflower.
fn Stroke.dab(edit self, edit bath: Bath) {
  kind = @tool.paints else return
  places = List.filled_by(@tool.dab_size, index => {
    seed = F32(@painted + index)
    @at + direction(seed * 2.4) * (sqrt(fract(seed * 0.755)) * @tool.radius)
  })

  bath.add(kind, places)
  @painted += places.size
}

fn snip_along(from: Vec2, to: Vec2, edit bath: Bath) {
  bath.snip(middle => distance_to_segment(middle, from, to) < Tool.snip.radius)
}
