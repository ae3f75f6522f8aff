import ./helpers { logbook_of }

fn numbers(book: Logbook) -> List<Int> { book.records.map(record => record.number) }

test "the latest 20 results are kept, newest first" {
  book = logbook_of(21)
  expect numbers(book) == List.filled_by(20, at => 21 - at)
  expect book.records.all(record => record.outcome.tally.longest == record.number + 1)
}

test "a number isn't used again, even after the newest row or every row is deleted" {
  var book = logbook_of(3)
  outcome = copy book.records[0].outcome
  book.delete(3)
  expect book.add(outcome) == 4 and numbers(book) == [4, 2, 1]
  for number in 1..=4 { book.delete(number) }
  expect book.add(outcome) == 5 and numbers(book) == [5]
}

test "a logbook reads back as it was written, and not if its settings or its order are damaged" {
  book = logbook_of(3)
  text = json.encode(book)
  expect json.try_decode<Logbook>(text) == book
  (good, bad) = each(
    (`"seconds":30`, `"seconds":4`),
    (`"number":2`, `"number":3`),
    (`"issued":3`, `"issued":2`),
    (`"bars":[`, `"bars":[[],`),
  )
  expect json.try_decode<Logbook>(text.replace(good, bad)) is none
}
