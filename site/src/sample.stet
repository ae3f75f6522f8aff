// What a rod draws out of the bath, given the beads that it touches.
import ./bonds { BeadId }
import ./census { Census, Molecule }

pub table Material | label: Str {
  drip             | "A drip"
  fiber            | "A fiber"
  lump             | "A rubbery lump"
}

// Molecules that are shorter than this slide past each other, and run like a liquid.
const tangling_length = 40

// Smaller molecules fill a drop up to this many beads, and a fiber has at most this many chains.
const drop_size = 20
const fiber_strands = 2

fn material_of(molecule: Molecule) -> Material {
  if molecule.size < tangling_length { return :drip }
  if molecule.shape() == :net { :lump } else { :fiber }
}

// `stuck` has one bead of each molecule that comes out on the rod.
pub data Sample { material: Material, largest: Molecule, stuck: List<BeadId> }

// The largest molecule decides the material, and others of its sort come out with it. `touched`
// starts with the beads that are nearest to the rod.
pub fn Sample.new(census: Census, touched: [BeadId]) -> Sample {
  require every id in touched { id < census.members.size }

  // It's a drip exactly when the rod touches nothing long, and never rubber without a net.
  claim (result.material == :drip) == every id in touched { census.molecule_of(id).size < 40 }
  claim if result.material == :lump {
    any id in touched { census.molecule_of(id).shape() == :net }
  }

  leader = touched.max_by(id => census.molecule_of(id).size)
    else return Sample { material: :drip, largest: Molecule {}, stuck: [] }
  largest = census.molecule_of(leader)
  Sample { material: material_of(largest), largest, stuck: stuck_with(leader, census, touched) }
}

fn stuck_with(leader: BeadId, census: Census, touched: [BeadId]) -> List<BeadId> {
  material = material_of(census.molecule_of(leader))
  var stuck: List<BeadId> = [leader]
  for id in touched {
    if stuck.any(other => census.members[other].root == census.members[id].root) { continue }
    molecule = census.molecule_of(id)
    comes_too = match material {
      :drip => stuck.sum(other => census.molecule_of(other).size) + molecule.size <= drop_size
      :fiber => material_of(molecule) == :fiber and stuck.size < fiber_strands
      :lump => false
    }

    if comes_too { stuck.push(id) }
  }

  stuck
}
