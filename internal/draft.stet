// The records that a priority is about to have. They're worked out beside its table, which stays as
// it is until the flash has them, and for good if the flash fails.

import ./record { Record, blank_record }

// All its memory is allocated when it's made.
pub type Draft { pub readonly capacity: u16, pub readonly size: u16 = 0, records: List<Record> }
  claim @size <= @capacity and @records.size == @capacity

pub fn Draft.new(capacity: u16) -> Draft {
  claim result.capacity == capacity

  Draft { capacity, records: List.filled(capacity, blank_record) }
}

pub fn Draft.all(self) -> [Record] { @records[..@size] }

pub fn Draft.clear(edit self) { @size = 0 }

pub fn Draft.push(edit self, record: Record) {
  proved require @size < @capacity
  claim @all() == (old self).all() + [record]

  @records[@size] = record
  @size += 1
}

pub fn Draft.copy_all_but(edit self, records: [Record], place: u16) {
  proved require place < records.size <= @capacity
  claim @all() == records.without(place)

  @size = u16(records.size - 1)
  @records[..place].copy_from(records[..place])
  @records[place..@size].copy_from(records[place + 1..])
}
