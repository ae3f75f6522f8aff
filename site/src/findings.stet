// The last few things that the rod drew out, each with a sketch.
import shading { Vec2 }
import ./bath { Bath }
import ./census { Shape }
import ./sample { Sample }

const most_findings = 4

// A bond or a lone bead, measured from the tip of the rod, and the shape of its own molecule.
pub data Line { from: Vec2, to: Vec2, shape: Shape }

pub data Finding { key number: Int, sample: Sample, sketch: List<Line> }

// The newest finding is first.
pub type Findings { pub readonly latest: List<Finding> = [] }

pub fn Findings.new() -> Findings { Findings {} }

pub fn Findings.note(edit self, sample: Sample, bath: Bath, rod_tip: Vec2) {
  number = (@latest.first()?.number else 0) + 1
  @latest.insert(0, Finding { number, sample, sketch: sketch(bath, rod_tip) })
  @latest.truncate(most_findings)
}

fn sketch(bath: Bath, rod_tip: Vec2) -> List<Line> {
  var lines = List<Line>()
  for id, body in bath.bodies {
    if not body.is_carried or body.at.y > 0 { continue }
    from = body.at - rod_tip
    partners = bath.bonds.beads[id].partners
    shape = bath.census.molecule_of(id).shape()
    if partners.is_empty() { lines.push(Line { from, to: from, shape }) }
    for other in partners {
      if other > id {
        lines.push(Line { from, to: bath.bodies[other].at - rod_tip, shape })
      }
    }
  }

  lines
}
