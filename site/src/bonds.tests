import ./helpers { joined }

fn tips(bonds: Bonds) -> List<Bool> { bonds.beads.map(bead => bead.is_tip) }

expect Kind.all.map(kind => "{kind.name} {kind.hands}").join(", ")
  == "plain 2, starter 2, stopper 1, brancher 3"

test "loose beads don't take each other" {
  var bonds = joined([:plain, :plain], [])
  expect bonds.touch(0, 1) is none
  expect bonds.beads.all(bead => bead.is_loose())
}

test "a chain grows from both hands of its starter, and only at its ends" {
  var bonds = joined([:starter, :plain, :plain, :plain, :plain], [(0, 1), (1, 2), (0, 3)])
  expect tips(bonds) == [false, false, true, true, false]
  expect bonds.touch(1, 4) is none
  expect bonds.touch(3, 1) is none
}

test "a stopper ends the growth of the end that takes it" {
  var bonds = joined([:starter, :plain, :stopper, :plain], [(0, 1), (1, 2)])
  expect tips(bonds) == [true, false, false, false]
  expect bonds.touch(2, 3) is none
}

test "a brancher turns one tip into two" {
  bonds = joined([:starter, :brancher, :plain, :plain], [(0, 1), (1, 2), (1, 3)])
  expect tips(bonds) == [true, false, true, true]
}

test "two tips that meet both stop, though each has a hand to spare" {
  var bonds = joined([:starter, :brancher, :starter, :plain], [(0, 1)])
  expect bonds.touch(1, 2) == :meets
  expect bonds.touch(1, 3) is none
  expect bonds.touch(2, 3) is none
}

test "a tip doesn't meet itself, or a tip whose hand it already holds" {
  var bonds = joined([:starter, :plain], [(0, 1)])
  expect bonds.touch(0, 0) is none
  expect bonds.touch(1, 0) is none
}

test "a cut wakes both ends, but a bead that's cut free is loose" {
  var bonds = joined([:starter, :plain, :plain, :stopper], [(0, 1), (1, 2), (2, 3)])
  bonds.cut(1, 2)
  expect tips(bonds) == [true, true, true, false]
  bonds.cut(3, 2)
  expect bonds.beads[2].is_loose() and bonds.beads[3].is_loose()
}

test "a tip of any kind that's stopped is a stopper, which takes nothing and can be cut loose" {
  var bonds = joined([:starter, each(Kind.plain, :brancher), :plain], [(0, 1)])
  (tip, other) = each((0, 1), (1, 0))
  bonds.stop(tip)
  expect bonds.beads[tip] == Bead { kind: :stopper, partners: [other], is_tip: false }
  expect bonds.beads[other].is_tip and bonds.touch(tip, 2) is none

  bonds.cut(0, 1)
  expect bonds.beads[tip].kind == :stopper and bonds.beads[tip].is_loose()
}

test "a brancher that holds two hands stops growing, but keeps its kind and both bonds" {
  var bonds = joined([:starter, :brancher, :plain, :plain], [(0, 1), (1, 2)])
  bonds.stop(1)
  expect bonds.beads[1] == Bead { kind: :brancher, partners: [0, 2], is_tip: false }
  expect bonds.touch(1, 3) is none and bonds.touch(2, 1) is none

  bonds.cut(1, 2)
  expect bonds.beads[1].is_tip
}
