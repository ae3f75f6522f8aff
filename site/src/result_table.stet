// The table of trials' results, as it's stored and as it's shown.
import json { Json }
import ./trial { Outcome }

const most_records = 20

pub data Record { key number: Int, outcome: Outcome }

// `issued` is the last number that was given out, whether or not its record is still here.
pub type ResultTable { pub readonly records: List<Record> = [], pub readonly issued: Size = 0 }
  claim @records.size <= 20
  // The newest is first, and no two have the same number.
  claim every record in @records { record.number <= @issued }
  // allow(slow-guard): there are at most 20.
  claim every later in 0..@records.size {
    every earlier in 0..later { @records[earlier].number > @records[later].number }
  }
  // A result never changes, and its number is never given to another.
  claim every method {
    @issued >= old @issued
      and every record in @records { record.number > old @issued or (old @records).has(record) }
  }

pub ResultTable is Json

pub fn ResultTable.new() -> ResultTable { ResultTable {} }

// The result gets the next number. The oldest record goes only if there's no room.
pub fn ResultTable.add(edit self, take outcome: Outcome) {
  claim @issued == old @issued + 1
  claim @records.size == min(old @records.size + 1, 20)
  claim @records[0] == Record { number: @issued, outcome }
  claim every at in 1..@records.size { @records[at] == (old @records)[at - 1] }

  @issued += 1
  @records.insert(0, Record { number: @issued, outcome })
  @records.truncate(most_records)
}

pub fn ResultTable.delete(edit self, number: Int) {
  claim @records == (old @records).filter(record => record.number != number)
  claim @issued == old @issued

  @records.retain(record => record.number != number)
}
