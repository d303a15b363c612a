// What a sector holds, for claims. None of this is in the built program.

import ./record { Record, older }
import ./slot { Slot }

// The last record of each code that was read from the sector, at startup or to verify a write. Each
// is older by the ends of drives that were read after it.
pub type Contents = SpecMap<u32, Record>

// What the sector holds once this slot has been added to it.
pub spec fn with_slot(contents: Contents, slot: Slot) -> Contents {
  match slot {
    :record(record) => contents.with_entry(record.code, record)
    :drive_ended => one_drive_older(contents, contents.keys())
    else => contents
  }
}

spec fn one_drive_older(contents: Contents, codes: [u32]) -> Contents {
  claim every code: u32 {
    result.get(code)
      == if codes.has(code) and contents.get(code) is some(record) {
        older(record, 1)
      } else {
        contents.get(code)
      }
  }

  code = codes.last() else return contents
  others = one_drive_older(contents, codes[..codes.size - 1])
  record = contents.get(code) else return others
  others.with_entry(code, older(record, 1))
}

pub spec fn count_in(contents: Contents, code: u32) -> Int {
  if contents.get(code) is some(record) { record.count } else { 0 }
}

pub spec fn holds(contents: Contents, record: Record) -> Bool {
  contents.get(record.code) == record
}

pub spec fn overstates_none(contents: Contents, records: [Record]) -> Bool {
  every record in records { count_in(contents, record.code) <= record.count }
}

// The sector has no code that isn't among these records, and overstates none of their counts.
pub spec fn is_within(contents: Contents, records: [Record]) -> Bool {
  (every code: u32 {
    not contents.has(code) or any record in records { record.code == code }
  }) and overstates_none(contents, records)
}

pub spec fn holds_just(contents: Contents, records: [Record]) -> Bool {
  is_within(contents, records) and every record in records { holds(contents, record) }
}

pub spec fn loses_nothing(next: Contents, previous: Contents) -> Bool {
  every code: u32 { count_in(next, code) >= count_in(previous, code) }
}
