import ../helpers { joined }

test "advice is given only when nothing can grow" {
  expect advice(joined([:starter, :plain], []).beads) == ""
  expect advice(joined([:starter, :plain], [(0, 1)]).beads)
    == "The supply has run out. Dip the rod, or paint in more beads."
  expect advice(joined([:starter, :starter, :plain], [(0, 1)]).beads)
    == "No tip is active. Paint in a starter, or snip a chain."
}
