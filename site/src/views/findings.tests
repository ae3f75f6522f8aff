import shading { vec2 }
import ../bonds { Bonds }
import ../census { Census }
import ../helpers { add_bridged_loop, add_molecule }

fn verdict_on(size: Size, forks: Size = 0, is_closed: Bool = false) -> Text {
  var bonds = Bonds()
  add_molecule(edit bonds, size, forks: forks, is_closed: is_closed)
  explain(Sample(Census(bonds), [0]))
}

test "a drip's verdict gives the length of its longest molecule, if anything has linked" {
  expect explain(Sample(Census(Bonds()), [])) == verdict_on(1)
  expect verdict_on(1) == "Nothing here has linked up, so it runs like water."
  expect verdict_on(2) == "The longest molecule here has only 2 beads, too few to tangle."
  expect verdict_on(39) == "The longest molecule here has only 39 beads, too few to tangle."
}

test "a fiber's verdict gives its shape and its length" {
  expect verdict_on(40) == "A chain of 40 beads is long enough to spin a thread."
  expect verdict_on(41, is_closed: true) == "A loop of 41 beads is long enough to spin a thread."
  expect verdict_on(42, forks: 3, is_closed: true)
    == "A branched chain of 42 beads is long enough to spin a thread."
  expect verdict_on(63, forks: 11, is_closed: true)
    == "A branched chain of 63 beads is long enough to spin a thread."
}

test "a lump's verdict gives its beads and its forks" {
  (size, forks, verdict) = each(
    (40, 4, "A net of 40 beads, tied at 4 forks, springs back."),
    (63, 11, "A net of 63 beads, tied at 11 forks, springs back."),
  )
  var bonds = Bonds()
  add_bridged_loop(edit bonds, size, forks: forks)
  expect explain(Sample(Census(bonds), [0])) == verdict
}

test "a chain that's drawn out beside a branched one has a path, and so a color, of its own" {
  lines = [
    Line { from: vec2(1, 2), to: vec2(-3, 4.5), shape: :chain },
    Line { from: vec2(5, 5), to: vec2(6, 6), shape: :branched },
    Line { from: vec2(0, 7), to: vec2(0, 7), shape: :chain },
  ]

  expect path_of(lines, :chain) == "M1.0 2.0 L-3.0 4.5 M0.0 7.0 L0.0 7.0"
  expect path_of(lines, :branched) == "M5.0 5.0 L6.0 6.0"
}
