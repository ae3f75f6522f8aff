// The results as this tab shows them: those in the browser's storage, and any that are waiting.
import storage
import ./result_table { ResultTable }
import ./trial { Outcome }
import ./waiting_changes { WaitingChanges }

// A slot whose save has failed no longer follows the other tabs. So one slot only reads, and
// another with the same key only writes.
live reader = storage.slot("results", ResultTable())
live writer = storage.slot("results", ResultTable(), shows_notice: false)

var waiting = WaitingChanges()

live shown = @waiting.applied_to(@reader.value)
pub live records = @shown.records
pub live cannot_store = not @waiting.is_empty()

// This tab's latest result, until this tab deletes it. While it waits, it's numbered after all the
// others, so its number can still move up.
type Latest = waiting | stored(number: Int)

var latest: Latest? = none

pub live latest_number: Int? = match @latest {
  none => none
  some(:waiting) => @shown.issued
  some(:stored(number)) => number
}

// A tab that read the results before they were damaged still has them, and stores them again.
live is_unreadable = @reader.is_unreadable and @reader.found is none

// A save replaces the damaged text, so this is remembered for the rest of the visit.
pub var was_unreadable = false

fn remember_damage() {
  if @is_unreadable { @was_unreadable = true }
}

// This finds damage that's there as the page opens, or that the tab hears of while it's open.
task watch_for_damage {
  run while @is_unreadable

  remember_damage()
}

pub fn add(outcome: Outcome) {
  @waiting.add(outcome)
  @latest = :waiting
  save()
}

pub fn delete(number: Int) {
  if number == @latest_number { @latest = none }
  @waiting.delete(number, @reader.value)
  save()
}

fn save() {
  // Another tab may have saved since this one last heard.
  @reader.read_again()

  // Damage that's only found now is written over before `watch_for_damage` could see it.
  remember_damage()

  last_number = @shown.issued
  @writer.set(@shown)
  if @writer.has_failed { return }
  @waiting = WaitingChanges()
  if @latest == :waiting { @latest = :stored(last_number) }
  @reader.read_again()
}
