import ../census { Census }
import ../helpers { chains_of, singles_chains_and_a_loop }

test "the average length has one decimal, or is a dash" {
  baths = [
    singles_chains_and_a_loop(),
    chains_of([2, 2, 2, 3]),
    chains_of([999, 1]),
    chains_of([1]),
  ]
  expect baths.map(bonds => average_length(Tally(Census(bonds)))) == ["6.3", "2.3", "999.0", "–"]
}
