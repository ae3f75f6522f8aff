import ../bonds { Bonds }
import ../census { Census }
import ../helpers { add_bridged_ring, add_molecule, chain_with_one_end_stopped, joined }

test "the lens gives a bead's kind, its molecule and its hands" {
  bonds =
    joined([:starter, :brancher, :stopper, :plain, :plain, :starter], [(0, 1), (1, 2), (1, 3)])
  census = Census(bonds)
  expect List.filled_by(6, id => describe(bonds.beads[id], census.molecule_of(id))) == [
    "A starter in a branched chain of 4, with 1 of 2 hands held. It's an active tip.",
    "A brancher in a branched chain of 4, with 3 of 3 hands held.",
    "A stopper in a branched chain of 4, with 1 of 1 hand held.",
    "A bead in a branched chain of 4, with 1 of 2 hands held. It's an active tip.",
    "A bead on its own, with 0 of 2 hands held.",
    "A starter on its own, with 0 of 2 hands held. It's an active tip.",
  ]
}

test "the lens calls a molecule a net only if it has two loops" {
  var bonds = Bonds()
  add_molecule(edit bonds, 44, forks: 4, is_closed: true)
  add_bridged_ring(edit bonds, 45)
  expect [0, 44].map(id => describe(bonds.beads[id], Census(bonds).molecule_of(id))) == [
    "A starter in a branched chain of 44, with 2 of 2 hands held.",
    "A starter in a net of 45, with 2 of 2 hands held.",
  ]
}

test "the lens calls a tip that was stopped a stopper" {
  bath = chain_with_one_end_stopped()
  expect describe(bath.bonds.beads[11], bath.census.molecule_of(11))
    == "A stopper in a chain of 12, with 1 of 1 hand held."
}
