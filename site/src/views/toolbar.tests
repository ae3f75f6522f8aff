import ../census { Census }
import ../helpers { joined }

test "the lens gives a bead's kind, its molecule and its hands" {
  bonds =
    joined([:starter, :brancher, :stopper, :plain, :plain, :starter], [(0, 1), (1, 2), (1, 3)])
  census = Census(bonds)
  expect List.filled_by(6, id => describe(bonds.beads[id], census.molecule_of(id))) == [
    "A starter in a branched chain of 4, with 1 of 2 hands held. It's an active tip.",
    "A brancher in a branched chain of 4, with 3 of 3 hands held.",
    "A stopper in a branched chain of 4, with 1 of 1 hand held.",
    "A bead in a branched chain of 4, with 1 of 2 hands held. It's an active tip.",
    "A bead on its own, with 0 of 2 hands held.",
    "A starter on its own, with 0 of 2 hands held. It's an active tip.",
  ]
}
