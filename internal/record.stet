// The values that the fault memory holds.

// Most urgent first. Warnings and info are the lesser records.
pub type Priority = critical | warning | info

pub const snapshot_size = 16

// The caller's own bytes about a fault, such as the time, speed and pressure when it happened.
pub type Snapshot = [u8; snapshot_size]

// A fault, the number of times that it was reported, and the snapshot from the last of those.
// Its age is the number of drives that have ended since then.
pub data Record { code: u32, count: u32, snapshot: Snapshot, age: u8 = 0 }

pub const max_age = 255

// Returns the record once this many more drives have ended.
pub fn older(record: Record, drives: Size) -> Record {
  claim result.code == record.code
    and result.count == record.count
    and result.snapshot == record.snapshot
  claim result.age == min(record.age + drives, 255)

  Record { ..record, age: u8(min(Int(record.age) + drives, max_age)) }
}

// It fills the places that have no record yet.
pub const blank_record = Record { code: 0, count: 0, snapshot: [0; snapshot_size] }

// What the records have to be after one more report. A new code goes last.
pub spec fn with_report(records: [Record], code: u32, snapshot: Snapshot) -> [Record] {
  if records.find_where(record => record.code == code) is some(at) {
    count = min(records[at].count + 1, u32.max_value())
    records.with_item_at(at, Record { code, count: u32(count), snapshot, age: 0 })
  } else {
    records + [Record { code, count: 1, snapshot, age: 0 }]
  }
}

// What the records have to be once this code has been cleared.
pub spec fn without_code(records: [Record], code: u32) -> [Record] {
  if records.find_where(record => record.code == code) is some(at) {
    records.without(at)
  } else {
    records
  }
}

pub data ByPriority<T: Owned> { critical: T, warning: T, info: T }

pub fn ByPriority.get(self, priority: Priority) -> edit T {
  match priority {
    :critical => @critical
    :warning => @warning
    :info => @info
  }
}

// Numbers of records or slots. No sector has more slots than these can count.
pub type Counts = ByPriority<u16>

pub const no_counts = Counts { critical: 0, warning: 0, info: 0 }
