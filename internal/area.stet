// One priority's share of the fault memory: its records, and the sectors that they're saved in.

import ./log { Log }
import ./record { Record }
import ./slot { decode }
import ./table { Capacity, Table }

pub data Area { table: Table, log: Log, hold_ticks: u32 }

// The flash holds more records than the table can.
pub data TooManyRecords {}

// A move hasn't copied more records than there are.
pub spec fn Area.is_sound(self) -> Bool {
  if @log.spare_state is :filling(filling) { filling.copied <= @table.size } else { true }
}

// Reads the log's records into a new table.
pub fn Area.load(take log: Log, capacity: Capacity, hold_ticks: u32) -> Area {
  claim if succeeds {
    result.table.waiting == 0
      and result.table.capacity == capacity
      and identical(result.log, old log)
  }

  var table = Table(capacity)
  for slot in 1..log.end() {
    if decode(log.read(u16(slot))) is some(:record(record)) {
      place = table.place_for(record.code) else fail TooManyRecords {}
      table.store_saved(place, record)
    }
  }

  Area { table, log, hold_ticks }
}

// Whether a record has been held for as long as it should be.
pub fn Area.is_due(self, now: Size) -> Bool { @table.has_waited_since(now - @hold_ticks) }

pub fn Area.save_oldest(edit self) -> Bool {
  require @table.waiting > 0, @log.free > 0
  claim @table.waiting == old @table.waiting - Int(result) and @log.free == old @log.free - 1
  claim if old @log.spare_state is not :filling(_) { @log.spare_state == old @log.spare_state }

  @save_waiting(@table.oldest())
}

// Writes a record that's waiting. If the write fails, it goes on waiting.
pub fn Area.save_waiting(edit self, place: u16) -> Bool {
  require @log.free > 0
  proved require @table.backlog().has(place) and place <= @table.first_unsaved
  claim @table.waiting == old @table.waiting - Int(result) and @log.free == old @log.free - 1

  if not @save(place, @table.all()[place]) { return false }
  @table.dequeue(place)
  true
}

pub fn Area.save(edit self, place: u16, record: Record) -> Bool {
  require @log.free > 0

  // No record's first save overtakes an earlier one's.
  proved require @table.is_place_of(place, record.code) and place <= @table.first_unsaved

  if not @log.append(:record(record)) { return false }
  @log.mirror(place, record)
  true
}

// Saves every record in a freshly erased sector, and waits until that's done.
pub fn Area.move_now(edit self) -> Bool {
  if not @log.move_now(@table.all()) { return false }
  @table.dequeue_all()
  true
}

// Forgets every record, in flash and then in memory. If the flash fails, they're all kept.
pub fn Area.clear(edit self) -> Bool {
  if not @log.move_now([]) { return false }
  @table.clear()
  true
}
