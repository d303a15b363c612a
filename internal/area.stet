// One priority's share of the fault memory: its records, and the sectors that they're saved in.

import ../flash { Flash }
import ./contents { Contents, count_in, holds, holds_just, is_within, overstates_none }
import ./draft { Draft }
import ./log { Log }
import ./record { ByPriority, Record, older }
import ./retention { Retention, are_all_aged }
import ./table { Capacity, CodeLimit, Table }

pub data Area { table: Table, log: Log, hold_ticks: u32 }

// The flash holds more records than the table can.
pub data TooManyRecords {}

pub spec fn Area.is_sound(self) -> Bool { @is_accounted_for() and @is_move_sound() }

pub spec fn are_sound(areas: ByPriority<Area>) -> Bool {
  areas.critical.is_sound() and areas.warning.is_sound() and areas.info.is_sound()
}

// A claim can then tell the critical log from the others by its layout.
pub spec fn are_apart(areas: ByPriority<Area>) -> Bool {
  critical = areas.critical.log.layout
  areas.warning.log.layout != critical and areas.info.log.layout != critical
}

pub fn largest_capacity(areas: ByPriority<Area>) -> u16 {
  max(areas.critical.table.capacity, max(areas.warning.table.capacity, areas.info.table.capacity))
}

// Each record is either waiting or on the flash as it stands, and the flash overstates nothing.
pub spec fn Area.is_accounted_for(self) -> Bool {
  is_within(@log.saved, @table.all()) and every place, record in @table.all() {
    @table.waiting_places().has(u16(place)) or holds(@log.saved, record)
  }
}

// The same is true of the copies in a move, and none of them is behind the active sector.
pub spec fn Area.is_move_sound(self) -> Bool {
  :filling(filling) = @log.spare else return true
  filling.copied <= @table.size
    and is_within(@log.copies, @table.all()[..filling.copied])
    and every place, record in @table.all()[..filling.copied] {
      count_in(@log.copies, record.code) >= count_in(@log.saved, record.code)
        and (@table.waiting_places().has(u16(place)) or holds(@log.copies, record))
    }
}

// The sector holds just these records, each older by the ends that were read after its own slot.
spec fn holds_once_aged(
  contents: Contents,
  records: [Record],
  ends_before: [u16],
  ends: u16,
) -> Bool {
  records.size <= ends_before.size
    and is_within(contents, records)
    and every place, record in records {
      ends_before[place] <= ends and holds(contents, older(record, ends - ends_before[place]))
    }
}

// Reads the log's records into a new table.
pub fn Area.load(take log: Log, codes: CodeLimit, capacity: Capacity, hold_ticks: u32) -> Area {
  proved require codes <= capacity
  proved require log.saved.size() == 0 and log.is_idle()
  claim if succeeds { result.is_sound() }
  claim if succeeds {
    result.table.waiting == 0
      and result.table.codes == codes
      and result.table.capacity == capacity
      and result.log.layout == old log.layout
      and result.log.slots == old log.slots
      and result.log.min_free == old log.min_free
      and result.log.is_idle()
  }

  // Each record is aged once, by all the ends that come after it, so many of those take no longer
  // than as many records.
  var table = Table(codes, capacity), ends: u16 = 0, ends_before = List.filled(capacity, u16(0))
  for slot in 1..log.end() {
    invariant table.waiting == 0 and ends < slot
    invariant holds_once_aged(log.saved, table.all(), ends_before, ends)

    match log.load(u16(slot)) {
      some(:record(record)) => {
        place = table.find(record.code) else table.size
        if place == capacity { fail TooManyRecords {} }
        table.store_saved(place, record)
        ends_before[place] = ends
      }
      some(:drive_ended) => ends += 1
      else => {}
    }
  }

  catch_up(edit table, ends_before, ends)
  Area { table, log, hold_ticks }
}

// Ages each record by the ends that were read after its own slot.
fn catch_up(edit table: Table, ends_before: [u16], ends: u16) {
  proved require table.waiting == 0 and table.size <= ends_before.size
  proved require every place in 0..table.size { ends_before[place] <= ends }
  spec before = (old table).all()
  claim table.waiting == 0 and table.size == before.size
  claim every place, record in before {
    table.all()[place] == older(record, ends - ends_before[place])
  }

  for next in 0..table.size {
    invariant every place, record in before {
      table.all()[place]
        == if place < next { older(record, ends - ends_before[place]) } else { record }
    }

    table.store_saved(u16(next), older(table.all()[next], ends - ends_before[next]))
  }
}

// Whether a record has been held for as long as it should be.
pub fn Area.is_due(self, now: Size) -> Bool { @table.has_waited_since(now - @hold_ticks) }

pub fn Area.save_longest_waiting(edit self) -> Bool {
  require @table.waiting > 0, @log.free > 0
  proved require @is_sound()
  claim @is_sound()
  claim @table.waiting == old @table.waiting - Int(result) and @log.free == old @log.free - 1
  claim @log.wasted.slots == old @log.wasted.slots + Int(not result)
  claim if old @log.spare is not :filling(_) { @log.spare == old @log.spare }

  @save_waiting(@table.longest_waiting())
}

// Writes a record that's waiting. If the write fails, it goes on waiting.
pub fn Area.save_waiting(edit self, place: u16) -> Bool {
  require @log.free > 0
  proved require @table.waiting_places().has(place) and place <= @table.first_unsaved
  proved require @is_sound()
  claim @is_sound()
  claim @table.waiting == old @table.waiting - Int(result) and @log.free == old @log.free - 1
  claim @log.wasted.slots == old @log.wasted.slots + Int(not result)
  claim @log.is_erasing() == (old @log).is_erasing()
  claim if old @log.spare is not :filling(_) { @log.spare == old @log.spare }
  claim @table.all() == (old self).table.all()
  claim every other: u16 {
    not @table.waiting_places().has(other) or (old self).table.waiting_places().has(other)
  }

  if not @save(place, @table.all()[place]) { return false }
  @table.mark_saved(place)
  true
}

// Writes a report without letting it wait. If the write fails, it isn't counted.
pub fn Area.save_directly(edit self, place: u16, record: Record) -> Bool {
  require @log.free > 0
  proved require @table.is_place_of(place, record.code) and place <= @table.first_unsaved
  proved require @is_sound() and not @table.waiting_places().has(place)
  proved require place == @table.size or record.count >= @table.all()[place].count
  claim @is_sound()
  claim @table.waiting == old @table.waiting and @log.free == old @log.free - 1
  claim @log.is_erasing() == (old @log).is_erasing()
  claim if old @log.spare is not :filling(_) { @log.spare == old @log.spare }
  claim @table.all()
    == if result { (old self).table.all_with(place, record) } else { (old self).table.all() }

  if not @save(place, record) { return false }
  @table.count_direct_write(place)
  @table.store_saved(place, record)
  true
}

pub fn Area.save(edit self, place: u16, record: Record) -> Bool {
  require @log.free > 0

  // No record's first save overtakes an earlier one's.
  proved require @table.is_place_of(place, record.code) and place <= @table.first_unsaved
  proved require record.count >= count_in(@log.saved, record.code)

  if not @log.append(:record(record)) { return false }
  @log.mirror(place, record)
  true
}

// Saves every record in a freshly erased sector, and waits until that's done.
pub fn Area.move_now(edit self) -> Bool {
  proved require @is_sound()
  claim @is_sound()
  claim @table.waiting == if result { 0 } else { old @table.waiting }
  claim if result { @log.free >= @log.min_free } else { @log.has_space_of(old @log) }
  claim @log.is_idle()

  if not @log.move_now(@table.all()) { return false }
  @table.mark_all_saved()
  true
}

// Forgets all but these records, in flash and then in memory. If the flash fails, they're all kept.
pub fn Area.keep_only(edit self, records: [Record]) -> Bool {
  proved require @is_sound() and records.size <= @table.capacity
  proved require records.all_distinct(record => record.code)
    and overstates_none(@log.saved, records)
  claim @is_sound()
  claim if result { @table.all() == records } else { @is_stuck_as(old self) }
  claim @table.waiting == if result { 0 } else { old @table.waiting }
  claim if result { @log.free >= @log.min_free } else { @log.has_space_of(old @log) }
  claim @log.is_idle()

  if not @log.move_now(records, is_forgetting: true) { return false }
  @table.replace_all(records)
  true
}

// Forgets one record, in the same way.
pub fn Area.forget(edit self, place: u16, edit draft: Draft) -> Bool {
  proved require @is_sound() and place < @table.size and draft.capacity >= @table.capacity
  claim @is_sound() and @log.is_idle()
  claim if result {
    @table.all() == (old self).table.all().without(place) and @table.waiting == 0
  } else {
    @is_stuck_as(old self) and @table.waiting == old @table.waiting and @log.has_space_of(old @log)
  }

  draft.copy_all_but(@table.all(), place)
  proof distinct_without(@table.all(), place, record => record.code)
  @keep_only(draft.all())
}

// The drive has ended here, in memory and on the flash, and this many records were forgotten.
pub spec fn Area.has_ended(self, before: Area, retention: Retention, forgotten: u16?) -> Bool {
  @table.all() == retention.after_drive(before.table.all(), before.table.codes)
    and @table.waiting == 0
    and (forgotten is none or (forgotten else 0) == before.table.size - @table.size)
}

// A move of its own sectors has failed, and the records are as they were.
pub spec fn Area.is_stuck_as(self, before: Area) -> Bool {
  @table.all() == before.table.all()
    and any Log.move_now(log, _, _) returned false { log.layout == before.log.layout }
}

// Forgets and ages records, in flash and then in memory, and returns how many it forgot. If the
// flash fails, it changes none and returns none. It takes no slot of the last `kept_slots`.
pub fn Area.end_drive(
  edit self,
  retention: Retention,
  kept_slots: Size,
  edit draft: Draft,
) -> u16? {
  proved require @is_sound() and not @log.is_busy()
  proved require draft.capacity >= @table.capacity
  claim @is_sound() and not @log.is_busy()
  claim if (old @log).is_idle() { @log.is_idle() }
  claim @has_ended(old self, retention, result) or (result is none and @is_stuck_as(old self))
  claim @table.waiting == if result is none { old @table.waiting } else { 0 }

  // It takes none of the kept slots, nor any while a record is waiting.
  claim @log.free >= min(min(Int(old @log.free), kept_slots), Int(@log.min_free))
  claim @table.waiting == 0 or @log.has_space_of(old @log)

  // Unless it forgets a record, runs out of slots or a write fails, it's a single write.
  claim if result == 0 and old @table.waiting == 0 and old @log.free > kept_slots {
    Log.append returned false or (Flash.write.calls.size <= 1 and Flash.start_erase never called)
  }

  if @table.size == 0 { return 0 }
  retention.apply(@table.all(), @table.codes, edit draft)
  forgotten = @table.size - draft.size

  // One slot can stand for the whole draft, if that only ages what the flash already has.
  while forgotten == 0 and @table.waiting == 0 and @log.free > kept_slots {
    invariant @table.all() == (old self).table.all() and old @table.waiting == @table.waiting
    invariant Log.append returned false
      or (Flash.write.calls.size == 0 and @log.free == old @log.free)

    if @age_by_one_write(draft.all()) { return 0 }
  }

  if @keep_only(draft.all()) { forgotten } else { none }
}

// If the write fails, no record has aged.
fn Area.age_by_one_write(edit self, aged: [Record]) -> Bool {
  proved require @is_sound() and not @log.is_busy()
  proved require @log.free > 0 and @table.waiting == 0 and are_all_aged(aged, @table.all())
  claim @is_sound() and @table.waiting == 0 and @log.free == old @log.free - 1
  claim @table.all() == if result { aged } else { (old self).table.all() }
  claim Flash.write.calls.size == 1 and (result or Log.append returned false)

  if not @log.append(:drive_ended) { return false }
  prove holds_just(@log.saved, aged)
  @table.replace_all(aged)
  true
}
