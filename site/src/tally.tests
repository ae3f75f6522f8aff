import ./bonds { Bonds, Kind }
import ./helpers { chains_of, singles_chains_and_a_loop, tangle }

test "single beads count among all the beads, but aren't molecules" {
  census = Census(singles_chains_and_a_loop())
  expect Tally(census)
    == Tally { molecules: 3, linked_percent: 86, average_tenths: 63, longest: 12 }
  expect Shape.all.map(shape => molecules_of_shape(census, shape)) == [0, 2, 1, 0, 0]
}

test "half of a tenth is rounded up" {
  expect Tally(Census(chains_of([2, 2, 2, 3])))
    == Tally { molecules: 4, linked_percent: 100, average_tenths: 23, longest: 3 }
}

test "one single bead keeps a bath from being 100% linked" {
  expect Tally(Census(chains_of([999, 1])))
    == Tally { molecules: 1, linked_percent: 99, average_tenths: 9990, longest: 999 }
}

test "a bath with no molecules has no average" {
  expect Tally(Census(chains_of([1, 1])))
    == Tally { molecules: 0, linked_percent: 0, average_tenths: none, longest: 1 }
  expect Tally(Census(Bonds()))
    == Tally { molecules: 0, linked_percent: 0, average_tenths: none, longest: 0 }
}

test "the linked beads are those that hold a hand, and each molecule has one shape" (
  kinds: List<Kind>,
  touches: List<(u8, u8)>,
) {
  bonds = tangle(kinds, touches)
  census = Census(bonds)
  tally = Tally(census)
  holding = bonds.beads.count(bead => not bead.partners.is_empty())
  expect tally.linked_percent == 100 * holding / bonds.beads.size
  expect Shape.all.sum(shape => molecules_of_shape(census, shape)) == tally.molecules
  if tally.average_tenths is some(tenths) {
    expect F64(tenths) == (F64(10 * holding) / F64(tally.molecules)).round()
  }
}
