import ./bonds { Kind }
import ./helpers { chain_of, joined, tangle }

fn describe(bonds: Bonds) -> List<Text> {
  Census(bonds).molecules().map(molecule => "{molecule.shape().noun} of {molecule.size}")
}

expect describe(Bonds()).is_empty()

expect describe(joined([:plain, :stopper, :starter, :plain], [(2, 0), (2, 3)]))
  == ["chain of 3", "single bead of 1"]

test "a chain whose tips meet is a loop" {
  var bonds = chain_of(5)
  expect describe(bonds) == ["chain of 5"]
  _ = bonds.touch(0, 4)
  expect describe(bonds) == ["loop of 5"]
}

test "a brancher makes a branch only once all three of its hands are held" {
  var bonds = joined([:starter, :brancher, :plain, :plain], [(0, 1), (1, 2)])
  expect describe(bonds) == ["chain of 3", "single bead of 1"]
  _ = bonds.touch(1, 3)
  expect describe(bonds) == ["branched chain of 4"]
}

test "a molecule with four forks is a net once it closes on itself" {
  kinds = [Kind.starter] + List.filled(4, Kind.brancher) + List.filled(5, Kind.plain)
  var bonds =
    joined(kinds, [(0, 1), (1, 2), (2, 3), (3, 4), (1, 5), (2, 6), (3, 7), (4, 8), (4, 9)])
  expect describe(bonds) == ["branched chain of 10"]
  _ = bonds.touch(5, 9)
  expect describe(bonds) == ["net of 10"]
}

// A slow model, which adds the partners of all that it has until it can't have missed any.
fn connected_to(bonds: Bonds, id: BeadId) -> Set<BeadId> {
  var reached = Set.of([id])
  for _ in bonds.beads {
    for other, bead in bonds.beads {
      if bead.partners.any(partner => reached.has(partner)) { reached.add(other) }
    }
  }

  reached
}

test "each molecule is as large as a slow search finds" (
  kinds: List<Kind>,
  touches: List<(u8, u8)>,
) {
  bonds = tangle(kinds, touches)
  census = Census(bonds)
  for id in 0..bonds.beads.size {
    expect census.molecule_of(id).size == connected_to(bonds, id).size
  }
}
