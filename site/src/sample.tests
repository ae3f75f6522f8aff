import ./bonds { Bonds }
import ./helpers { chain_of }

expect Sample(Census(Bonds()), []).material == :drip
expect Sample(Census(chain_of(39)), [5]).material == :drip
expect Sample(Census(chain_of(40)), [5]).material == :fiber

test "a fiber sticks by its nearest bead, and leaves the loose beads behind" {
  var bonds = chain_of(50)
  bonds.add(:plain)
  expect Sample(Census(bonds), [50, 7, 8]).stuck == [7]
  expect Sample(Census(bonds), [50]).material == :drip
}

test "a long molecule is rubbery only once it's a net" {
  var bonds = chain_of(40), tip: BeadId = 39
  for _ in 0..4 {
    fork = bonds.beads.size
    bonds.add(:brancher)
    bonds.add(:stopper)
    _ = bonds.touch(tip, fork)
    _ = bonds.touch(fork, fork + 1)
    tip = fork
  }

  expect Sample(Census(bonds), [0]).material == :fiber
  _ = bonds.touch(tip, 0)
  expect Sample(Census(bonds), [0]).material == :lump
}

test "a drop holds only so many beads" {
  var bonds = Bonds()
  for _ in 0..100 { bonds.add(:plain) }
  expect Sample(Census(bonds), List.filled_by(100, id => id)).stuck.size == 20
}
