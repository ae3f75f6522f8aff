// The figures that sum up a bath. Here a single bead isn't a molecule.
import ./census { Census, Shape }

// The average length is counted in tenths of a bead.
pub data Tally { molecules: Size, linked_percent: Int, average_tenths: Int?, longest: Int }

pub fn Tally.new(census: Census) -> Tally {
  spec all = census.members.size
  spec in_molecules = census.members.count(member => census.by_root[member.root].size >= 2)
  claim result.molecules == census.by_root.count(molecule => molecule.size >= 2)
  claim result.longest == census.largest_size()

  // The percentage is rounded down, so it's 100 only when no bead is left single.
  claim if all > 0 {
    result.linked_percent * all <= 100 * in_molecules < (result.linked_percent + 1) * all
  }

  claim (result.linked_percent == 100) == (all > 0 and in_molecules == all)

  // The average is the nearest tenth, and the higher of two that are as near.
  claim (result.average_tenths is none) == (result.molecules == 0)
  claim if result.average_tenths is some(tenths) {
    (2 * tenths - 1) * result.molecules <= 20 * in_molecules < (2 * tenths + 1) * result.molecules
  }

  molecules = census.by_root.count(molecule => molecule.size > 1)
  linked = census.members.count(member => census.by_root[member.root].size > 1)
  Tally {
    molecules,
    linked_percent: if linked == 0 { 0 } else { 100 * linked / census.members.size },
    average_tenths: if molecules == 0 { none } else { (20 * linked + molecules) / (2 * molecules) },
    longest: census.largest_size(),
  }
}

pub fn molecules_of_shape(census: Census, shape: Shape) -> Size {
  census.by_root.count(molecule => molecule.size > 1 and molecule.shape() == shape)
}
