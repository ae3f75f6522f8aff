// The results as this tab shows them: those in the browser's storage, and any that are waiting.
import storage
import ./result_table { ResultTable }
import ./trial { Outcome }
import ./waiting_changes { WaitingChanges }

// A slot whose save has failed no longer follows the other tabs. So one slot only reads, and
// another with the same key only writes.
live reader = storage.slot("results", ResultTable())
live writer = storage.slot("results", ResultTable(), shows_notice: false)

var waiting = WaitingChanges()
var latest_stored = 0

live shown = @waiting.applied_to(@reader.value)
pub live records = @shown.records
pub live cannot_store = not @waiting.is_empty()

live is_latest_waiting = @shown.issued > @reader.value.issued

// The number that this tab's latest result has now.
pub live latest_number = if @is_latest_waiting { @shown.issued } else { @latest_stored }

// A tab that read the results before they were damaged still has them, and stores them again.
live is_unreadable = @reader.is_unreadable and @reader.found is none

// A save replaces the damaged text, so this is remembered for the rest of the visit.
pub var was_unreadable = false

task notice_damage {
  run while @is_unreadable

  @was_unreadable = true
}

pub fn add(outcome: Outcome) {
  @waiting.add(outcome)
  save()
}

pub fn delete(number: Int) {
  @waiting.delete(number, @reader.value)
  save()
}

fn save() {
  // Another tab may have saved since this one last heard.
  @reader.read_again()
  if @is_unreadable { @was_unreadable = true }
  latest = @latest_number
  @writer.set(@shown)
  if @writer.has_failed { return }
  (@waiting, @latest_stored) = (WaitingChanges(), latest)
  @reader.read_again()
}
