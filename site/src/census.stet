// The size and the shape of the molecule that each bead belongs to.
import ./bonds { BeadId, Bonds }
import ./grouping { Membership }

pub table Shape | noun: Str        | plural: Str {
  single        | "single bead"    | "single beads"
  chain         | "chain"          | "chains"
  loop          | "loop"           | "loops"
  branched      | "branched chain" | "branched chains"
  net           | "net"            | "nets"
}

// `held_hands` is twice the number of bonds, and a fork is a bead that has three of them. Here a
// single bead is a Molecule of size 1, though the page and its Tally don't count it as one.
pub data Molecule { size: Int = 0, held_hands: Int = 0, forks: Int = 0 }

// A molecule has one loop once it has as many bonds as beads, and each further bond makes another.
// A net has two loops or more, and several forks too.
pub fn Molecule.shape(self) -> Shape {
  spec is_linked = @size != 1
  spec has_a_bond_per_bead = @held_hands >= 2 * @size
  claim (result == :single) == not is_linked
  claim (result == :chain) == (is_linked and @forks == 0 and not has_a_bond_per_bead)
  claim (result == :loop) == (is_linked and @forks == 0 and has_a_bond_per_bead)
  claim (result == :net) == (is_linked and @forks >= 4 and @held_hands > 2 * @size)
  claim (result == :branched) == (is_linked and @forks != 0 and result != :net)

  is_closed = @held_hands >= 2 * @size
  has_mesh = @held_hands > 2 * @size
  if @size == 1 { return :single }
  if @forks == 0 {
    return if is_closed { :loop } else { :chain }
  }

  if has_mesh and @forks >= 4 { :net } else { :branched }
}

// Both lists go by bead. A molecule is kept at its root, and the other places have empty ones.
pub type Census { pub readonly members: List<Membership>, pub readonly by_root: List<Molecule> }
  claim @by_root.size == @members.size
  claim every member in @members { member.root < @members.size }
  // A molecule's size is the number of beads that belong to it.
  claim every root, molecule in @by_root {
    molecule.size == @members.count(member => member.root == root)
  }

pub fn Census.new(bonds: Bonds) -> Census {
  claim result.members == grouping.memberships(bonds)

  // The counts that decide a molecule's shape are those of its own beads' bonds.
  claim every root, molecule in result.by_root {
    molecule.held_hands == hands_held(bonds, result.members, root, bonds.beads.size)
      and molecule.forks == forks_among(bonds, result.members, root, bonds.beads.size)
  }

  members = grouping.memberships(bonds)
  var by_root = List.filled(members.size, Molecule {})
  for id, member in members {
    invariant every root, counted in by_root {
      counted.held_hands == hands_held(bonds, members, root, id)
        and counted.forks == forks_among(bonds, members, root, id)
    }

    held_hands = bonds.beads[id].partners.size
    edit molecule = by_root[member.root]
    molecule.size += 1
    molecule.held_hands += held_hands
    if held_hands == 3 { molecule.forks += 1 }
  }

  Census { members, by_root }
}

// Each of these counts over the beads before `end` that belong to the root's molecule.
spec fn hands_held(bonds: Bonds, members: [Membership], root: Int, end: Int) -> Int {
  require 0 <= end <= members.size and members.size == bonds.beads.size

  range_list(0, end)
    .sum(id => if members[id].root == root { bonds.beads[id].partners.size } else { 0 })
}

spec fn forks_among(bonds: Bonds, members: [Membership], root: Int, end: Int) -> Int {
  require 0 <= end <= members.size and members.size == bonds.beads.size

  range_list(0, end).count(id => members[id].root == root and bonds.beads[id].partners.size > 2)
}

pub fn Census.molecule_of(self, id: BeadId) -> Molecule {
  claim result.size == @members.count(member => member.root == @members[id].root)

  @by_root[@members[id].root]
}

pub fn Census.largest_size(self) -> Int {
  claim every molecule in @by_root { molecule.size <= result }
  claim if @members.is_empty() {
    result == 0
  } else {
    any molecule in @by_root { molecule.size == result }
  }

  @by_root.map(molecule => molecule.size).max() else 0
}
