import ./helpers { table_of }

test "with no other tab, changes that wait give the table that they would have at once" (
  stored_count: u8,
  deletions: List<u8?>,
) {
  stored = table_of(stored_count % 23)
  outcome = copy table_of(1).records[0].outcome
  var waiting = WaitingChanges(), at_once = copy stored
  for deletion in deletions {
    if deletion is some(row) and not at_once.records.is_empty() {
      number = at_once.records[row % at_once.records.size].number
      waiting.delete(number, stored)
      at_once.delete(number)
    } else {
      waiting.add(outcome)
      at_once.add(outcome)
    }

    expect waiting.applied_to(stored) == at_once
  }
}

test "a deletion takes the result that was chosen, whatever has been stored since" {
  (before, other) = (table_of(3), table_of(9).records)
  var waiting = WaitingChanges()
  for record in other[..2] { waiting.add(record.outcome) }
  waiting.delete(4, before)
  waiting.delete(2, before)

  // Trial n had n starters. The one that's still waiting had 8.
  (stored, expected) =
    each((table_of(4), [(6, 8), (4, 4), (3, 3), (1, 1)][..]), (ResultTable(), [(2, 8)][..]))
  results = waiting.applied_to(stored)
  expect results.records.map(record => (record.number, Int(record.outcome.settings.starters)))
    == expected
}
