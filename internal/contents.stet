// What a sector holds, for claims. None of this is in the built program.

import ./record { Record }

// The last record of each code that was read from the sector, at startup or to verify a write.
pub type Contents = SpecMap<u32, Record>

pub spec fn count_in(contents: Contents, code: u32) -> Int {
  if contents.get(code) is some(record) { record.count } else { 0 }
}

pub spec fn holds(contents: Contents, record: Record) -> Bool {
  contents.get(record.code) == record
}

pub spec fn overstates_none(contents: Contents, records: [Record]) -> Bool {
  every record in records { count_in(contents, record.code) <= record.count }
}

// The sector has no code that isn't among these records, and overstates none of their counts.
pub spec fn is_within(contents: Contents, records: [Record]) -> Bool {
  (every code: u32 {
    not contents.has(code) or any record in records { record.code == code }
  }) and overstates_none(contents, records)
}

pub spec fn holds_just(contents: Contents, records: [Record]) -> Bool {
  is_within(contents, records) and every record in records { holds(contents, record) }
}

pub spec fn loses_nothing(next: Contents, previous: Contents) -> Bool {
  every code: u32 { count_in(next, code) >= count_in(previous, code) }
}
