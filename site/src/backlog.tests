import ./helpers { logbook_of }

test "with no other tab, changes that wait give the table that they would have at once" (
  stored_count: u8,
  deletions: List<u8?>,
) {
  stored = logbook_of(stored_count % 23)
  outcome = copy logbook_of(1).records[0].outcome
  var backlog = Backlog(), at_once = copy stored
  for deletion in deletions {
    if deletion is some(row) and not at_once.records.is_empty() {
      number = at_once.records[row % at_once.records.size].number
      backlog.delete(number, stored)
      at_once.delete(number)
    } else {
      backlog.add(outcome)
      _ = at_once.add(outcome)
    }

    expect backlog.applied_to(stored) == at_once
  }
}

test "a deletion takes the result that was chosen, whatever has been stored since" {
  (before, other) = (logbook_of(3), logbook_of(9).records)
  var backlog = Backlog()
  for record in other[..2] { backlog.add(record.outcome) }
  backlog.delete(4, before)
  backlog.delete(2, before)

  // Trial n had n starters. The one that's still waiting had 8.
  (stored, expected) =
    each((logbook_of(4), [(6, 8), (4, 4), (3, 3), (1, 1)][..]), (Logbook(), [(2, 8)][..]))
  book = backlog.applied_to(stored)
  expect book.records.map(record => (record.number, Int(record.outcome.settings.starters)))
    == expected
}
