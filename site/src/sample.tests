import ./bonds { Bonds }
import ./helpers { add_bridged_loop, add_molecule, chain_of }

expect Sample(Census(Bonds()), []).material == :drip
expect Sample(Census(chain_of(39)), [5]).material == :drip
expect Sample(Census(chain_of(40)), [5]).material == :fiber

test "a fiber sticks by its nearest bead, and leaves the loose beads behind" {
  var bonds = chain_of(50)
  bonds.add(:plain)
  expect Sample(Census(bonds), [50, 7, 8]).stuck == [7]
  expect Sample(Census(bonds), [50]).material == :drip
}

test "a long molecule is rubbery only once it's a net" {
  var bonds = chain_of(40), tip: BeadId = 39
  for _ in 0..4 {
    fork = bonds.beads.size
    bonds.add(:brancher)
    bonds.add(:plain)
    _ = bonds.touch(tip, fork)
    _ = bonds.touch(fork, fork + 1)
    tip = fork
  }

  expect Sample(Census(bonds), [0]).material == :fiber
  _ = bonds.touch(tip, 0)
  expect Sample(Census(bonds), [0]).material == :fiber
  _ = bonds.touch(41, 45)
  expect Sample(Census(bonds), [0]).material == :lump
}

test "a drop holds only so many beads" {
  var bonds = Bonds()
  for _ in 0..100 { bonds.add(:plain) }
  expect Sample(Census(bonds), List.filled_by(100, id => id)).stuck.size == 20
}

type Piece = chain(Size) | net(Size)

// The rod touches these in order. The result has the sizes of those that come out.
fn draw_out(pieces: [Piece]) -> (Material, List<Int>) {
  var bonds = Bonds(), touched = List<BeadId>()
  for piece in pieces {
    touched.push(bonds.beads.size)
    match piece {
      :chain(size) => add_molecule(edit bonds, size)
      :net(size) => add_bridged_loop(edit bonds, size)
    }
  }

  census = Census(bonds)
  drawn = Sample(census, touched)
  (drawn.material, drawn.stuck.map(id => census.molecule_of(id).size))
}

test "a fiber's second strand is the nearest other that's long, and isn't a net" {
  expect draw_out([:chain(39), :chain(60)]) == (:fiber, [60])
  expect draw_out([:net(45), :chain(60)]) == (:fiber, [60])
  expect draw_out([:chain(39), :chain(40), :chain(50), :chain(60)]) == (:fiber, [60, 40])
}

test "a net makes a lump only if it's long, and the largest that's touched" {
  expect draw_out([:net(39)]) == (:drip, [39])
  expect draw_out([:net(40)]) == (:lump, [40])
  expect draw_out([:chain(59), :net(50), :net(60)]) == (:lump, [60])
  expect draw_out([:net(50), :chain(51)]) == (:fiber, [51])
}

test "of two molecules that are as large, the nearer decides" {
  expect draw_out([:net(50), :chain(50)]) == (:lump, [50])
  expect draw_out([:chain(50), :net(50)]) == (:fiber, [50])
}

test "a drop passes over a molecule that won't fit, and takes a smaller one" {
  expect draw_out([:chain(9), :chain(12), :chain(8), :chain(1)]) == (:drip, [12, 8])
}
