// The changes to the results that a tab hasn't yet been able to store. Another tab may store its
// own meanwhile, so these are kept apart from the logbook, and are made afresh to whatever is
// stored.
import ./logbook { Logbook }
import ./trial { Outcome }

// A waiting result has no number of its own, so it's known by its place among those that were
// added.
type Change = add(Outcome) | delete_stored(number: Int) | delete_waiting(place: Int)

pub type Backlog { changes: List<Change> = [] }

pub fn Backlog.new() -> Backlog { Backlog {} }

pub fn Backlog.is_empty(self) -> Bool { @changes.is_empty() }

pub fn Backlog.add(edit self, take outcome: Outcome) { @changes.push(:add(outcome)) }

// `number` is the one that the result has when this is applied to `stored`.
pub fn Backlog.delete(edit self, number: Int, stored: Logbook) {
  place = number - stored.issued
  @changes.push(if place > 0 { :delete_waiting(place) } else { :delete_stored(number) })
}

// The waiting results are numbered after the stored ones.
pub fn Backlog.applied_to(self, stored: Logbook) -> Logbook {
  var book = copy stored
  for change in @changes {
    match change {
      :add(outcome) => _ = book.add(outcome)
      // If the storage has been emptied since, that number may now be a waiting result's.
      :delete_stored(number) => if number <= stored.issued { book.delete(number) }
      :delete_waiting(place) => book.delete(stored.issued + place)
    }
  }

  book
}
