// One priority's records in memory.
//
// A record is *waiting* from a report that isn't on the flash until it's saved, and the backlog is
// all of those together. How long it has waited has nothing to do with its `age`.
//
// All its memory is allocated when it's made. A record keeps its place until any is forgotten.

import ./index { Index }
import ./queue { Queue, all_but }
import ./record { Record, Snapshot, blank_record, with_report }

// The records that a table has memory for, and that its sectors keep erased space for.
pub type Capacity = u16 where it > 0

// A new code is taken only while there are fewer records than this.
pub type CodeLimit = u16 where it > 0

const max_count = u32.max_value()

pub type Table {
  pub readonly codes: CodeLimit,
  // It's larger than `codes` if the startup found more records than that.
  pub readonly capacity: Capacity,
  pub readonly size: u16 = 0,
  pub readonly waiting: u16 = 0,
  // Each record before this place has been saved at least once. A startup finds records in the
  // order of their first saves, so those can't skip a place.
  pub readonly first_unsaved: u16 = 0,
  records: List<Record>,
  waiting_flags: List<Bool>,
  since_tick: List<Int>,
  by_code: Index,
  // The waiting records, in the order that they began to wait.
  by_wait: Queue,
  // A direct write saves a report without letting it wait. Each place notes how many there had been
  // after its own last one and, if it's waiting, at its latest report.
  direct_writes: Int = 0,
  written_at: List<Int>,
  heard_at: List<Int>,
  // The waiting records again, in the order of `heard_at`.
  by_quiet: Queue,
}
  claim @codes <= @capacity
  claim @size <= @capacity and @waiting <= @capacity and @records.size == @capacity
  claim @waiting_flags.size == @capacity and @since_tick.size == @capacity
  claim @written_at.size == @capacity and @heard_at.size == @capacity
  claim @by_wait.end == @capacity and @by_quiet.end == @capacity
  claim @by_code.capacity == @capacity and @by_code.codes.size == @size and @by_code.is_of(@records)

  // The flags, the count and both queues agree on which records are waiting.
  claim every place in 0..@capacity { @waiting_flags[place] == @by_wait.order.has(u16(place)) }
  claim every place in 0..@capacity { @waiting_flags[place] == @by_quiet.order.has(u16(place)) }
  claim @waiting == @by_wait.order.size and @waiting == @by_quiet.order.size
  claim every place in @by_wait.order { place < @size }

  // The records that have never been saved are all waiting, and in the order of their places.
  claim @first_unsaved <= @size
  claim every place in @first_unsaved..@size { @waiting_flags[place] }
  claim are_in_order_from(@first_unsaved, @by_wait.order)

spec fn are_in_order_from(first: u16, places: [u16]) -> Bool {
  every later in 0..places.size {
    every earlier in 0..later { places[later] < first or places[earlier] < places[later] }
  }
}

// The places of the waiting records, from the one that has waited longest.
pub spec fn Table.waiting_places(self) -> [u16] { @by_wait.order }

pub spec fn Table.waiting_at(self, at: Int) -> Record {
  require 0 <= at < @waiting

  @records[@waiting_places()[at]]
}

// The `saved` records that had waited longest have stopped waiting. Nothing else has changed, not
// even since when the others have waited.
pub spec fn Table.is_rest_of(self, before: Table, saved: Int) -> Bool {
  0 <= saved <= before.waiting
    and @all() == before.all()
    and @waiting_places() == before.waiting_places()[saved..]
    and @since_tick == before.since_tick
}

pub fn Table.new(codes: CodeLimit, capacity: Capacity) -> Table {
  proved require codes <= capacity
  claim result.codes == codes and result.capacity == capacity
  claim result.size == 0 and result.waiting == 0

  Table {
    codes,
    capacity,
    records: List.filled(capacity, blank_record),
    waiting_flags: List.filled(capacity, false),
    since_tick: List.filled(capacity, 0),
    by_code: Index(capacity),
    by_wait: Queue(capacity),
    written_at: List.filled(capacity, 0),
    heard_at: List.filled(capacity, 0),
    by_quiet: Queue(capacity),
  }
}

// In the order that they were first stored.
pub fn Table.all(self) -> [Record] { @records[..@size] }

pub spec fn Table.has_code(self, code: u32) -> Bool {
  any place in 0..@size { @records[place].code == code }
}

// Whether this is the code's place, or the one that it would get.
pub spec fn Table.is_place_of(self, place: u16, code: u32) -> Bool {
  if place < @size {
    @records[place].code == code
  } else {
    place == @size < @capacity and not @has_code(code)
  }
}

// The records, with this one in its place.
pub spec fn Table.all_with(self, place: u16, record: Record) -> [Record] {
  if place < @size { @all().with_item_at(place, record) } else { @all() + [record] }
}

pub fn Table.find(self, code: u32) -> u16? {
  claim if result is some(place) {
    place < @size and @is_place_of(place, code)
  } else {
    not @has_code(code)
  }

  @by_code.find(code, @records)
}

// Returns the code's place, or the one that it would get, or none if it's new and there's no room.
pub fn Table.place_for(self, code: u32) -> u16? {
  claim if result is some(place) {
    @is_place_of(place, code) and (place < @size or @size < @codes)
  } else {
    @size >= @codes and not @has_code(code)
  }

  if @find(code) is some(place) { return place }
  if @size < @codes { @size } else { none }
}

// Returns what the record at this place becomes when its fault is reported once more. A count stops
// at its largest value, where it can only be an understatement.
pub fn Table.after_report(self, place: u16, code: u32, snapshot: Snapshot) -> Record {
  proved require @is_place_of(place, code)
  claim @all_with(place, result) == with_report(@all(), code, snapshot)
  claim result.code == code and result.snapshot == snapshot
  claim result.count == if place < @size { min(@all()[place].count + 1, max_count) } else { 1 }

  count = if place < @size { @records[place].count.saturating_add(1) } else { 1 }
  Record { code, count, snapshot, age: 0 }
}

// Counts a waiting record's repeat in place. It's the usual case, and much faster than storing a
// new record.
pub fn Table.repeat(edit self, place: u16, snapshot: Snapshot) {
  proved require @waiting_places().has(place)
  claim @waiting_places() == (old self).waiting_places()
  claim @all() == with_report((old self).all(), old @records[place].code, snapshot)

  edit record = @records[place]
  record.count = record.count.saturating_add(1)
  record.snapshot = snapshot
  record.age = 0

  if @heard_at[place] != @direct_writes {
    @heard_at[place] = @direct_writes
    @by_quiet.remove(place)
    @by_quiet.push(place)
  }
}

// Takes a record that's on the flash as it stands.
pub fn Table.store_saved(edit self, place: u16, record: Record) {
  proved require @is_place_of(place, record.code) and place <= @first_unsaved
  proved require not @waiting_places().has(place)
  claim @all() == (old self).all_with(place, record)

  if place == @size {
    @by_code.add(record.code, place, @records)
    @size += 1
    @first_unsaved += 1
  }

  @records[place] = record
}

pub fn Table.count_direct_write(edit self, place: u16) {
  proved require place < @capacity

  // If this ever wrapped, it would only mislead the choice of a record to write.
  @direct_writes = @direct_writes +% 1
  @written_at[place] = @direct_writes
}

pub fn Table.is_waiting(self, place: u16) -> Bool {
  proved require place < @capacity
  claim result == @waiting_places().has(place)

  @waiting_flags[place]
}

// Takes a record that has to wait to be written.
pub fn Table.store_waiting(edit self, place: u16, record: Record, tick: Int) {
  proved require @is_place_of(place, record.code) and not @waiting_places().has(place)
  claim @all() == (old self).all_with(place, record)
  claim @waiting == old @waiting + 1 and @waiting_places() == (old self).waiting_places() + [place]

  proof pigeonhole_in_range(@waiting_places() + [place], each => Int(each), 0, @capacity)
  if place == @size {
    @by_code.add(record.code, place, @records)
    @size += 1
  }

  @records[place] = record
  @waiting_flags[place] = true
  @since_tick[place] = tick
  @by_wait.push(place)
  @heard_at[place] = @direct_writes
  @by_quiet.push(place)
  @waiting += 1
}

// Returns the place of the record that has waited longest.
pub fn Table.longest_waiting(self) -> u16 {
  require @waiting > 0
  claim result == @waiting_places()[0] and result <= @first_unsaved

  @by_wait.first()
}

// Returns a waiting record that hasn't been reported since this place's last direct write, if any.
//
// The last to begin waiting is tried first. If the two faults only come in bursts, they then take
// turns to wait, whereas the quietest may be due next, and would push out the one after it in turn.
pub fn Table.quiet_since_write_of(self, place: u16) -> u16? {
  proved require place < @capacity
  claim if result is some(other) { @waiting_places().has(other) }

  if @waiting == 0 { return none }

  for other in [@by_wait.last(), @by_quiet.first()] {
    if @heard_at[other] < @written_at[place] { return other }
  }

  none
}

// Whether a record has been waiting since this tick, or longer.
pub fn Table.has_waited_since(self, tick: Int) -> Bool {
  @waiting > 0 and @since_tick[@longest_waiting()] <= tick
}

// Notes that a waiting record has been saved.
pub fn Table.mark_saved(edit self, place: u16) {
  proved require @waiting_places().has(place) and place <= @first_unsaved
  claim @waiting == old @waiting - 1
    and @waiting_places() == all_but((old self).waiting_places(), place)

  @waiting_flags[place] = false
  @by_wait.remove(place)
  @by_quiet.remove(place)
  @waiting -= 1
  if place == @first_unsaved { @first_unsaved += 1 }
}

pub fn Table.mark_all_saved(edit self) {
  claim @waiting == 0

  @waiting_flags.fill(false)
  @by_wait.clear()
  @by_quiet.clear()
  @waiting = 0
  @first_unsaved = @size
}

pub fn Table.clear(edit self) {
  claim @size == 0 and @waiting == 0

  @mark_all_saved()
  @by_code.clear()
  @size = 0
  @first_unsaved = 0
}

// Takes records that are on the flash as they stand, in place of all that it has.
pub fn Table.replace_all(edit self, records: [Record]) {
  proved require records.size <= @capacity and records.all_distinct(record => record.code)
  claim @all() == records and @waiting == 0

  @clear()
  for place, record in records {
    invariant @all() == records[..place] and @waiting == 0

    @store_saved(u16(place), record)
  }
}
