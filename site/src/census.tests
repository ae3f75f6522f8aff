import random
import ./bonds { Kind }
import ./helpers { add_bridged_loop, add_molecule, chain_of, joined, molecules_and_singles, tangle }

fn describe(bonds: Bonds) -> List<Text> {
  molecules_and_singles(Census(bonds)).map(molecule => "{molecule.shape().noun} of {molecule.size}")
}

expect describe(Bonds()).is_empty()

expect describe(joined([:plain, :stopper, :starter, :plain], [(2, 0), (2, 3)]))
  == ["chain of 3", "single bead of 1"]

test "a chain whose tips meet is a loop" {
  var bonds = chain_of(5)
  expect describe(bonds) == ["chain of 5"]
  _ = bonds.touch(0, 4)
  expect describe(bonds) == ["loop of 5"]
}

test "a brancher makes a branch only once all three of its hands are held" {
  var bonds = joined([:starter, :brancher, :plain, :plain], [(0, 1), (1, 2)])
  expect describe(bonds) == ["chain of 3", "single bead of 1"]
  _ = bonds.touch(1, 3)
  expect describe(bonds) == ["branched chain of 4"]
}

test "a molecule with four forks is a net once it has closed on itself twice" {
  kinds = [Kind.starter] + List.filled(4, Kind.brancher) + List.filled(5, Kind.plain)
  var bonds =
    joined(kinds, [(0, 1), (1, 2), (2, 3), (3, 4), (1, 5), (2, 6), (3, 7), (4, 8), (4, 9)])
  expect describe(bonds) == ["branched chain of 10"]
  _ = bonds.touch(5, 9)
  expect describe(bonds) == ["branched chain of 10"]
  _ = bonds.touch(6, 8)
  expect describe(bonds) == ["net of 10"]
}

test "one loop is too few for a net, however many forks there are" {
  (forks, open, closed) = each(
    (0, "chain", "loop"),
    (1, "branched chain", "branched chain"),
    (3, "branched chain", "branched chain"),
    (4, "branched chain", "branched chain"),
    (5, "branched chain", "branched chain"),
  )
  var bonds = Bonds()
  add_molecule(edit bonds, 14, forks: forks)
  add_molecule(edit bonds, 12, forks: forks, is_closed: true)
  expect describe(bonds) == ["{open} of 14", "{closed} of 12"]
}

test "three forks are too few for a net" {
  (forks, noun) = each((2, "branched chain"), (3, "branched chain"), (4, "net"), (5, "net"))
  var bonds = Bonds()
  add_bridged_loop(edit bonds, 16, forks: forks)
  expect describe(bonds) == ["{noun} of 16"]
}

// A slow model, which adds the partners of all that it has until it can't have missed any.
fn connected_to(bonds: Bonds, id: BeadId) -> Set<BeadId> {
  var reached = Set.of([id])
  for _ in bonds.beads {
    for other, bead in bonds.beads {
      if bead.partners.any(partner => reached.has(partner)) { reached.add(other) }
    }
  }

  reached
}

test "each molecule is as large as a slow search finds" (
  kinds: List<Kind>,
  touches: List<(u8, u8)>,
) {
  bonds = tangle(kinds, touches)
  census = Census(bonds)
  for id in 0..bonds.beads.size {
    expect census.molecule_of(id).size == connected_to(bonds, id).size
  }
}

// A molecule closes on itself if something is left once its loose ends have all been nibbled away.
fn closes_on_itself(bonds: Bonds, molecule: Set<BeadId>) -> Bool {
  var left = List<BeadId>()
  for id in molecule { left.push(id) }
  for _ in 0..molecule.size {
    left = left.filter(id => bonds.beads[id].partners.count(other => left.has(other)) >= 2)
  }

  not left.is_empty()
}

// It has two loops or more if it still closes on itself, whichever one of its bonds is cut.
fn has_two_loops(bonds: Bonds, molecule: Set<BeadId>) -> Bool {
  for id in molecule {
    for other in bonds.beads[id].partners {
      var opened = copy bonds
      opened.cut(id, other)
      if not closes_on_itself(opened, molecule) { return false }
    }
  }

  molecule.size > 1
}

// Grows a few molecules from a mix that's rich in branchers. Unlike a `tangle`, it often has a net.
fn thicket(seed: Int) -> Bonds {
  var rng = random.new(seed), bonds = joined([:starter, :starter], [])
  for _ in 0..22 {
    bonds.add([Kind.brancher, :brancher, :plain, :stopper][rng.below(4)])
  }

  for _ in 0..rng.below(900) { _ = bonds.touch(rng.below(24), rng.below(24)) }
  bonds
}

test "each molecule has the shape that a slow search finds" {
  var seen = Set<Shape>(), has_seen_one_loop = false
  for seed in 0..150 {
    bonds = thicket(seed)
    census = Census(bonds)
    for id in 0..bonds.beads.size {
      molecule = connected_to(bonds, id)
      var forks = 0
      for other in molecule { forks += Int(bonds.beads[other].partners.size == 3) }
      expected: Shape = match (forks, closes_on_itself(bonds, molecule)) {
        (0, false) => if molecule.size == 1 { :single } else { :chain }
        (0, true) => :loop
        (1..=3, _) | (_, false) => :branched
        else => if has_two_loops(bonds, molecule) { :net } else { :branched }
      }

      expect census.molecule_of(id).shape() == expected
      seen.add(expected)
      if forks >= 4 and expected == :branched and closes_on_itself(bonds, molecule) {
        has_seen_one_loop = true
      }
    }
  }

  expect seen.size == Shape.all.size and has_seen_one_loop
}
