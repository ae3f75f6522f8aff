// The last few things that the rod drew out, each with a sketch.
import shading { Vec2 }
import ./bath { Bath }
import ./sample { Sample }

const most_entries = 4

// Each line of the sketch is a bond or a lone bead, measured from the tip of the rod.
pub data Entry { key number: Int, sample: Sample, sketch: List<(Vec2, Vec2)> }

// The newest entry is first.
pub type Notebook { pub readonly entries: List<Entry> = [] }

pub fn Notebook.new() -> Notebook { Notebook {} }

pub fn Notebook.note(edit self, sample: Sample, bath: Bath, rod_tip: Vec2) {
  number = (@entries.first()?.number else 0) + 1
  @entries.insert(0, Entry { number, sample, sketch: sketch(bath, rod_tip) })
  @entries.truncate(most_entries)
}

fn sketch(bath: Bath, rod_tip: Vec2) -> List<(Vec2, Vec2)> {
  var lines = List<(Vec2, Vec2)>()
  for id, body in bath.bodies {
    if not body.is_carried or body.at.y > 0 { continue }
    from = body.at - rod_tip
    partners = bath.bonds.beads[id].partners
    if partners.is_empty() { lines.push((from, from)) }
    for other in partners {
      if other > id { lines.push((from, bath.bodies[other].at - rod_tip)) }
    }
  }

  lines
}
