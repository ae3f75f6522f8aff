// The length chart: how many beads are in molecules of each length and shape.
import json { Json }
import ./census { Census, Shape }
import ./grouping { Membership }

// A bar holds the lengths from `shortest` up to, but not including, the next bar's.
pub table Bar | shortest: Int | label: Str {
  one         | 1             | "1"
  from_2      | 2             | "2 to 4"
  from_5      | 5             | "5 to 9"
  from_10     | 10            | "10 to 19"
  from_20     | 20            | "20 to 39"
  from_40     | 40            | "40 to 79"
  from_80     | 80            | "80 to 159"
  from_160    | 160           | "160 to 319"
  from_320    | 320           | "320 or more"
}

fn bar_for(length: Int) -> Bar {
  claim if length >= 1 { result.shortest <= length }
  claim every later: Bar {
    if later.shortest > result.shortest { length < later.shortest }
  }

  Bar.all.last_where(bar => bar.shortest <= length) else :one
}

// Each bar is a stack of blocks, with one for each shape.
pub type Chart { bars: List<List<Int>> }
  claim @bars.size == Bar.all.size
  claim every blocks in @bars { blocks.size == Shape.all.size }

pub Chart is Json

pub fn Chart.new(census: Census) -> Chart {
  // The chart accounts for every bead exactly once.
  claim result.total() == census.members.size

  // Each bead is counted under the length and the shape of its own molecule.
  claim every bar: Bar {
    result.beads_in_bar(bar) == census.members.count(member => is_in_bar(census, member, bar))
  }

  claim every bar: Bar {
    every shape: Shape {
      result.beads_in_block(bar, shape)
        == census.members.count(member => is_in_block(census, member, bar, shape))
    }
  }

  // The legend and the history give the beads of each shape.
  claim every shape: Shape {
    result.beads_of_shape(shape) == census.members.count(member => has_shape(census, member, shape))
  }

  var bars = List.filled(Bar.all.size, List.filled(Shape.all.size, 0))
  for id, member in census.members {
    invariant bars.size == Bar.all.size and bars.sum(blocks => blocks.sum()) == id
    invariant every blocks in bars { blocks.size == Shape.all.size }
    invariant every bar: Bar {
      bars[Int(bar)].sum() == census.members[..id].count(earlier => is_in_bar(census, earlier, bar))
    }

    invariant every bar: Bar {
      every shape: Shape {
        bars[Int(bar)][Int(shape)]
          == census.members[..id].count(earlier => is_in_block(census, earlier, bar, shape))
      }
    }

    invariant every shape: Shape {
      bars.sum(blocks => blocks[Int(shape)])
        == census.members[..id].count(earlier => has_shape(census, earlier, shape))
    }

    molecule = census.by_root[member.root]
    bars[Int(bar_for(molecule.size))][Int(molecule.shape())] += 1
  }

  Chart { bars }
}

spec fn is_in_bar(census: Census, member: Membership, bar: Bar) -> Bool {
  census.by_root.get(member.root) is some(molecule) and bar_for(molecule.size) == bar
}

spec fn is_in_block(census: Census, member: Membership, bar: Bar, shape: Shape) -> Bool {
  is_in_bar(census, member, bar) and census.by_root[member.root].shape() == shape
}

spec fn has_shape(census: Census, member: Membership, shape: Shape) -> Bool {
  census.by_root.get(member.root) is some(molecule) and molecule.shape() == shape
}

pub fn Chart.total(self) -> Int { @bars.sum(blocks => blocks.sum()) }

pub fn Chart.beads_in_bar(self, bar: Bar) -> Int { @bars[Int(bar)].sum() }

pub fn Chart.beads_in_block(self, bar: Bar, shape: Shape) -> Int { @bars[Int(bar)][Int(shape)] }

pub fn Chart.beads_of_shape(self, shape: Shape) -> Int { @bars.sum(blocks => blocks[Int(shape)]) }
