// The changes to the results that a tab hasn't yet been able to store. Another tab may store its
// own meanwhile, so these are kept apart, and are applied afresh to whatever is stored.
import ./result_table { ResultTable }
import ./trial { Outcome }

// A waiting result's number can change, so it's known by its place among those that were added.
type Place = Int where it >= 1
type Change = add(Outcome) | delete_stored(number: Int) | delete_waiting(Place)

pub type WaitingChanges { changes: List<Change> = [] }

pub fn WaitingChanges.new() -> WaitingChanges { WaitingChanges {} }

pub fn WaitingChanges.is_empty(self) -> Bool { @changes.is_empty() }

pub fn WaitingChanges.add(edit self, take outcome: Outcome) { @changes.push(:add(outcome)) }

// `number` is the one that the result has when this is applied to `stored`.
pub fn WaitingChanges.delete(edit self, number: Int, stored: ResultTable) {
  place = number - stored.issued
  @changes.push(if place > 0 { :delete_waiting(place) } else { :delete_stored(number) })
}

spec fn results_in(changes: [Change]) -> Int { changes.count(change => change is :add(_)) }

// The waiting results are numbered after the stored ones.
pub fn WaitingChanges.applied_to(self, stored: ResultTable) -> ResultTable {
  claim result.issued == stored.issued + results_in(@changes)

  // A stored result's number is never given to another.
  claim every record in result.records {
    record.number > stored.issued or stored.records.has(record)
  }

  // While they all fit in the table, no result is lost, stored or waiting, unless it was deleted.
  spec rows_in_a_full_table = 20
  spec all_fit = stored.records.size + results_in(@changes) <= rows_in_a_full_table
  claim if all_fit { has_kept(stored, @changes, result) }

  var results = copy stored
  for at, change in @changes {
    invariant results.issued == stored.issued + results_in(@changes[..at])

    invariant results.records.size <= stored.records.size + results_in(@changes[..at])
    invariant if all_fit { has_kept(stored, @changes[..at], results) }

    match change {
      :add(outcome) => results.add(outcome)
      // If the storage has been emptied since, that number may now be a waiting result's.
      :delete_stored(number) => if number <= stored.issued { results.delete(number) }
      :delete_waiting(place) => results.delete(stored.issued + place)
    }
  }

  results
}

spec fn has_kept(stored: ResultTable, changes: [Change], results: ResultTable) -> Bool {
  (every record in stored.records {
    results.records.has(record) or changes.has(:delete_stored(record.number))
  })
    and every at, change in changes {
      if change is :add(outcome) {
        place = results_in(changes[..at]) + 1
        (any record in results.records {
          record.number == stored.issued + place and record.outcome == outcome
        }) or any later in changes { later is :delete_waiting(deleted) and deleted == place }
      }
    }
}
