// What a rod draws out of the bath, given the beads that it touches.
import ./bonds { BeadId }
import ./census { Census, Molecule }

pub table Material | label: Str {
  drip             | "A drip"
  fiber            | "A fiber"
  lump             | "A rubbery lump"
}

// Molecules that are shorter than this slide past each other, and run like a liquid.
const tangling_length = 40

// Smaller molecules fill a drop up to this many beads, and a fiber has at most this many chains.
const drop_size = 20
const fiber_strands = 2

fn material_of(molecule: Molecule) -> Material {
  if molecule.size < tangling_length { return :drip }
  if molecule.shape() == :net { :lump } else { :fiber }
}

// The same rule, for a whole bath. If a net ties for largest, the net decides.
pub fn material_of_largest(census: Census) -> Material {
  spec longest = census.largest_size()
  claim (result == :drip) == (longest < 40)
  claim (result == :lump)
    == (longest >= 40
      and any molecule in census.by_root { molecule.size == longest and molecule.shape() == :net })

  size = census.largest_size()
  largest = census.by_root.filter(molecule => molecule.size == size)
  decider =
    largest.first_where(molecule => molecule.shape() == :net) else largest.first() else return :drip
  material_of(decider)
}

// `stuck` has one bead of each molecule that comes out on the rod.
pub data Sample { material: Material, largest: Molecule, stuck: List<BeadId> }

// The largest molecule decides the material, and others of its sort come out with it. `touched`
// starts with the beads that are nearest to the rod.
pub fn Sample.new(census: Census, touched: [BeadId]) -> Sample {
  require every id in touched { id < census.members.size }

  // It's a drip exactly when the rod touches nothing long, and never rubber without a net.
  claim (result.material == :drip) == every id in touched { census.molecule_of(id).size < 40 }
  claim if result.material == :lump {
    any id in touched { census.molecule_of(id).shape() == :net }
  }

  // `largest` is the largest molecule that it touches. It comes out, and decides the material.
  claim every id in touched { census.molecule_of(id).size <= result.largest.size }
  claim if touched.is_empty() {
    result.largest.size == 0
  } else {
    result.stuck.size > 0 and result.largest == census.molecule_of(result.stuck[0])
  }

  claim (result.material == :lump) == (result.largest.size >= 40 and result.largest.shape() == :net)

  // Nothing comes out that the rod didn't touch, and no molecule comes out twice.
  claim every id in result.stuck { touched.has(id) }
  claim are_of_different_molecules(census, result.stuck)

  // A lump is one net.
  claim if result.material == :lump { result.stuck.size == 1 }

  // A fiber is one or two long strands, and it's one only if the rod touches no other.
  claim if result.material == :fiber {
    result.stuck.size <= 2 and every id in result.stuck { is_strand(census.molecule_of(id)) }
  }

  claim if result.material == :fiber and result.stuck.size == 1 {
    every id in touched {
      comes_out(census, result.stuck, id) or not is_strand(census.molecule_of(id))
    }
  }

  // A drop is one molecule or at most 20 beads, and leaves behind only what wouldn't fit.
  claim if result.material == :drip {
    (result.stuck.size == 1 or beads_in(census, result.stuck) <= 20) and every id in touched {
      comes_out(census, result.stuck, id)
        or beads_in(census, result.stuck) + census.molecule_of(id).size > 20
    }
  }

  leader = touched.max_by(id => census.molecule_of(id).size)
    else return Sample { material: :drip, largest: Molecule {}, stuck: [] }
  largest = census.molecule_of(leader)
  Sample { material: material_of(largest), largest, stuck: stuck_with(leader, census, touched) }
}

fn stuck_with(leader: BeadId, census: Census, touched: [BeadId]) -> List<BeadId> {
  material = material_of(census.molecule_of(leader))
  var stuck: List<BeadId> = [leader]
  for id in touched {
    if stuck.any(other => census.members[other].root == census.members[id].root) { continue }
    molecule = census.molecule_of(id)
    comes_too = match material {
      :drip => stuck.sum(other => census.molecule_of(other).size) + molecule.size <= drop_size
      :fiber => material_of(molecule) == :fiber and stuck.size < fiber_strands
      :lump => false
    }

    if comes_too { stuck.push(id) }
  }

  stuck
}

// None of the stuck molecules is larger than `largest`, which is one of them and gives the
// material.
pub spec fn Sample.is_true_of(self, census: Census) -> Bool {
  (every id in @stuck {
    id < census.members.size and census.molecule_of(id).size <= @largest.size
  })
    and (if @stuck.is_empty() {
      @largest.size == 0
    } else {
      @largest == census.molecule_of(@stuck[0])
    })
    and (@material == :drip) == (@largest.size < 40)
    and (@material == :fiber) == is_strand(@largest)
}

spec fn is_strand(molecule: Molecule) -> Bool { molecule.size >= 40 and molecule.shape() != :net }

// Whether this bead is in the same molecule as one that's stuck.
pub spec fn comes_out(census: Census, stuck: [BeadId], id: BeadId) -> Bool {
  require id < census.members.size and every other in stuck { other < census.members.size }

  any other in stuck { census.members[other].root == census.members[id].root }
}

spec fn are_of_different_molecules(census: Census, ids: [BeadId]) -> Bool {
  require every id in ids { id < census.members.size }

  every later in 0..ids.size {
    every earlier in 0..later {
      census.members[ids[earlier]].root != census.members[ids[later]].root
    }
  }
}

spec fn beads_in(census: Census, stuck: [BeadId]) -> Int {
  stuck.sum(id => census.molecule_of(id).size)
}
