// The length chart: how many beads are in molecules of each length and shape.
import ./census { Census, Molecule, Shape }

// A bar holds the lengths from `shortest` up to, but not including, the next bar's.
pub table Bar | shortest: Int | label: Str {
  one         | 1             | "1"
  from_2      | 2             | "2 to 4"
  from_5      | 5             | "5 to 9"
  from_10     | 10            | "10 to 19"
  from_20     | 20            | "20 to 39"
  from_40     | 40            | "40 to 79"
  from_80     | 80            | "80 to 159"
  from_160    | 160           | "160 to 319"
  from_320    | 320           | "320 or more"
}

fn bar_for(length: Int) -> Bar {
  claim if length >= 1 { result.shortest <= length }
  claim every later: Bar {
    if later.shortest > result.shortest { length < later.shortest }
  }

  Bar.all.last_where(bar => bar.shortest <= length) else :one
}

// A bar is a stack of blocks, with one for each shape.
const block_count = Bar.all.size * Shape.all.size

fn block_at(bar: Bar, shape: Shape) -> Int { Int(bar) * Shape.all.size + Int(shape) }

fn block_for(molecule: Molecule) -> Int { block_at(bar_for(molecule.size), molecule.shape()) }

pub type Chart { blocks: List<Int> }
  claim @blocks.size == block_count

pub fn Chart.new(census: Census) -> Chart {
  // The chart accounts for every bead exactly once.
  claim result.total() == census.members.size

  // Each bead is counted under the length and the shape of its own molecule.
  claim every bar: Bar {
    every shape: Shape {
      result.beads_in_block(bar, shape) == census.members.count(member => {
        molecule = census.by_root[member.root]
        bar_for(molecule.size) == bar and molecule.shape() == shape
      })
    }
  }

  var blocks = List.filled(block_count, 0)
  for id, member in census.members {
    invariant blocks.size == block_count and blocks.sum() == id
    invariant every bar: Bar {
      every shape: Shape {
        blocks[block_at(bar, shape)] == census.members[..id].count(earlier => {
          molecule = census.by_root[earlier.root]
          bar_for(molecule.size) == bar and molecule.shape() == shape
        })
      }
    }

    blocks[block_for(census.by_root[member.root])] += 1
  }

  Chart { blocks }
}

pub fn Chart.total(self) -> Int { @blocks.sum() }

pub fn Chart.beads_in_block(self, bar: Bar, shape: Shape) -> Int { @blocks[block_at(bar, shape)] }

pub fn Chart.beads_in_bar(self, bar: Bar) -> Int {
  Shape.all.sum(shape => @beads_in_block(bar, shape))
}

pub fn Chart.beads_of_shape(self, shape: Shape) -> Int {
  Bar.all.sum(bar => @beads_in_block(bar, shape))
}
