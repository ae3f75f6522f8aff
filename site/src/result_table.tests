import ./census { Census }
import ./helpers { add_bridged_loop, add_molecule, table_of, singles_chains_and_a_loop }
import ./settings { Settings, first_settings }
import ./trial { Trial }

fn numbers(results: ResultTable) -> List<Int> { results.records.map(record => record.number) }

test "the latest 20 results are kept, newest first" {
  results = table_of(21)
  expect numbers(results) == List.filled_by(20, at => 21 - at)
  expect results.records.all(record => record.outcome.tally.longest == record.number + 1)
}

test "a number isn't used again, even after the newest row or every row is deleted" {
  var results = table_of(3)
  outcome = copy results.records[0].outcome
  results.delete(3)
  results.add(outcome)
  expect results.issued == 4 and numbers(results) == [4, 2, 1]
  for number in 1..=4 { results.delete(number) }
  results.add(outcome)
  expect results.issued == 5 and numbers(results) == [5]
}

test "a table reads back as it was written, and not if its settings or its order are damaged" {
  results = table_of(3)
  text = json.encode(results)
  expect json.try_decode<ResultTable>(text) == results
  (good, bad) = each(
    (`"seconds":30`, `"seconds":4`),
    (`"number":2`, `"number":3`),
    (`"issued":3`, `"issued":2`),
    (`"bars":[`, `"bars":[[],`),
  )
  expect json.try_decode<ResultTable>(text.replace(good, bad)) is none
}

// Browsers already hold text like this, so it mustn't be edited to suit a change to the program.
const stored_text = `{"records":[{"number":2,"outcome":{"settings":{"plain":60,"starters":7,`
  + `"stoppers":3,"branchers":6,"warmth":50,"coiling":10,"seconds":30,"shuffle":1},`
  + `"is_disturbed":true,"tally":{"molecules":5,"linked_percent":96,"average_tenths":146,`
  + `"longest":45},"chart":{"bars":[[3,0,0,0,0],[0,2,0,0,0],[0,5,0,9,0],[0,0,12,0,0],[0,0,0,0,0],`
  + `[0,0,0,0,45],[0,0,0,0,0],[0,0,0,0,0],[0,0,0,0,0]]},"material":"lump"}}],"issued":2}`

test "a result that has every shape is stored and read as it always has been" {
  var bonds = singles_chains_and_a_loop()
  add_molecule(edit bonds, 9, forks: 2)
  add_bridged_loop(edit bonds, 45)
  settings = Settings { ..first_settings, plain: 60, stoppers: 3, branchers: 6 }

  var results = table_of(1)
  results.add(Outcome(Trial { settings, is_disturbed: true }, Census(bonds)))
  results.delete(1)
  expect json.try_decode<ResultTable>(stored_text) == results
    and json.encode(results) == stored_text
}
