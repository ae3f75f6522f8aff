// What a rod draws out of the bath, given the beads that it touches.
import ./bonds { BeadId }
import ./census { Census, Molecule }

pub table Material | label: Str {
  drip             | "A drip"
  fiber            | "A fiber"
  lump             | "A rubbery lump"
}

// Molecules that are shorter than this slide past each other, and run like a liquid.
const tangling_length = 40

// A drop stops gathering molecules once it has this many beads.
const drop_size = 36

fn material_of(molecule: Molecule) -> Material {
  if molecule.size < tangling_length { return :drip }
  if molecule.shape() == :net { :lump } else { :fiber }
}

// `stuck` has one bead of each molecule that comes out on the rod.
pub data Sample { material: Material, largest: Molecule, stuck: List<BeadId> }

// The largest molecule decides the material, and others of its sort come out with it. `touched`
// starts with the beads that are nearest to the rod.
pub fn Sample.new(census: Census, touched: [BeadId]) -> Sample {
  require every id in touched { id < census.members.size }

  // It's a drip exactly when the rod touches nothing long, and never rubber without a net.
  claim (result.material == :drip) == every id in touched { census.molecule_of(id).size < 40 }
  claim if result.material == :lump {
    any id in touched { census.molecule_of(id).shape() == :net }
  }

  leader = touched.max_by(id => census.molecule_of(id).size)
    else return Sample { material: :drip, largest: Molecule {}, stuck: [] }
  largest = census.molecule_of(leader)
  Sample { material: material_of(largest), largest, stuck: stuck_with(leader, census, touched) }
}

fn stuck_with(leader: BeadId, census: Census, touched: [BeadId]) -> List<BeadId> {
  material = material_of(census.molecule_of(leader))
  var stuck = List<BeadId>()
  for id in touched {
    root = census.members[id].root
    if stuck.any(other => census.members[other].root == root) { continue }
    has_room = match material {
      :drip => stuck.sum(other => census.molecule_of(other).size) < drop_size
      :fiber => material_of(census.molecule_of(id)) == :fiber
      :lump => false
    }

    if has_room or root == census.members[leader].root { stuck.push(id) }
  }

  stuck
}
