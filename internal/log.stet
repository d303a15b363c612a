// One priority's sectors in flash.
//
// The active sector holds a seal and then a log, in which a record's later slots replace its
// earlier ones, and the end of a drive ages every record before it. Before it fills up, the log
// moves: a spare sector is erased, given a copy of every record, and only then sealed with the next
// generation. So the newest sealed sector always has everything, and a move can be cut short any
// number of times without using anything up.

import ../flash { Flash, SlotBytes, erased_slot, slot_size }
import ./contents {
  Contents, count_in, holds_just, is_within, loses_nothing, overstates_none, with_slot,
}
import ./record { Record }
import ./slot { Layout, Seal, Slot, decode, encode }

pub const max_slots = 32_768

// An erase may fail once by chance, so the background work tries each spare this many times.
const tries_for_a_spare = 3

// How far the spare sector is from taking over. It doesn't say whether an erase is wanted, which
// depends on the priority.
pub type Spare =
  // This many erases have failed in a row, which isn't yet too many.
  | unerased(Size)
  // No spare would erase, so only the calls that wait for erases try again.
  | given_up
  | erasing(Erase)
  | erased
  | filling(Filling)

// It comes after `failures` in a row, and may have been paused since it was last started or polled.
pub data Erase { failures: Size, is_paused: Bool = false }

// The spare has the first `copied` records.
pub data Filling { copied: Size, next_slot: Size }

pub spec data Tally { slots: Int }

pub type Log {
  pub readonly layout: Layout,
  pub readonly slots: u16,
  // A move has to leave this many slots erased.
  pub readonly min_free: u16,
  // This is 0 until a sector has been sealed, and till then no sector is active.
  generation: u64 = 0,
  active: u32,
  // The number of erased slots at the end of the active sector.
  pub readonly free: u16 = 0,
  spare_sector: u32,
  pub readonly spare: Spare = :unerased(0),
  // What the active sector holds and, while it's :filling, the spare.
  pub readonly saved: ProofOnly<Contents> = proof_only(Contents()),
  pub readonly copies: ProofOnly<Contents> = proof_only(Contents()),
  // The appends that have failed since the startup or the last move.
  pub readonly wasted: ProofOnly<Tally> = proof_only(Tally { slots: 0 }),
}
  claim @wasted.slots >= 0
  claim @layout.sectors >= 2 and @free <= @slots
  claim @slots == @layout.sector_size / slot_size and @slots <= max_slots
  claim @active < @layout.sectors and @spare_sector < @layout.sectors
  claim @generation == 0 or @spare_sector != @active
  claim if @spare is :filling(filling) { filling.next_slot > 0 }

// Every write and erase so far has been in this layout's sectors.
pub spec fn stays_in(layout: Layout) -> Bool {
  first = layout.first_sector
  end = first + layout.sectors
  (every Flash.start_erase(sector) returned _ { first <= sector < end })
    and every Flash.write(at, _) returned _ {
      first * layout.sector_size <= at < end * layout.sector_size
    }
}

// The flash holds records that were saved with other sizes or numbers of sectors.
pub data OtherLayout {}

// Finds the active sector. Nothing can be appended until `resume_at` or a move.
pub fn Log.find(layout: Layout, min_free: u16) -> Log {
  require layout.sectors >= 2, layout.sector_size / slot_size <= max_slots
  claim if succeeds {
    result.is_idle()
      and result.layout == layout
      and result.min_free == min_free
      and result.slots == layout.sector_size / slot_size
  }

  var generation: u64 = 0, active = layout.sectors - 1
  for sector in 0..layout.sectors {
    if decode(Flash.read(address(layout, u32(sector), 0))) is some(:seal(seal)) {
      if seal.layout != layout { fail OtherLayout {} }
      if seal.generation > generation { (generation, active) = (seal.generation, u32(sector)) }
    }
  }

  slots = u16(layout.sector_size / slot_size)
  Log { layout, slots, min_free, generation, active, spare_sector: sector_after(layout, active) }
}

pub fn Log.with_min_free(self, min_free: u16) -> Log { Log { ..self, min_free } }

pub fn Log.is_sealed(self) -> Bool { @generation > 0 }

pub fn Log.read(self, slot: u16) -> SlotBytes {
  require @is_sealed(), slot < @slots

  @read_in(@active, slot)
}

// Reads a slot of any of the log's sectors, which count from its first.
pub fn Log.read_in(self, sector: u32, slot: u16) -> SlotBytes {
  proved require sector < @layout.sectors and slot < @slots

  Flash.read(address(@layout, sector, slot))
}

// Returns what's in this slot, if it's whole. A startup reads each slot in turn.
pub fn Log.load(edit self, slot: u16) -> Slot? {
  require @is_sealed(), slot < @slots

  found = try decode(@read(slot))
  @saved = proof_only(with_slot(@saved, found))
  found
}

// Returns the slot after the last one that doesn't read as erased, or 0 if no sector is active.
pub fn Log.end(self) -> u16 {
  claim result <= @slots and (result == 0 or @is_sealed())

  if not @is_sealed() { return 0 }

  var end = @slots
  while end > 0 and @read(end - 1) == erased_slot { end -= 1 }
  end
}

pub fn Log.next_slot(self) -> u16 { @slots - @free }

// The caller has to know that no write to this slot or a later one was ever begun.
pub fn Log.resume_at(edit self, slot: u16) {
  require @is_sealed(), slot <= @slots

  @free = @slots - slot
}

// Nothing more can be appended until a move.
pub fn Log.give_up_space(edit self) { @free = 0 }

// Returns whether the slot was saved. One that wasn't is still used up.
pub fn Log.append(edit self, slot: Slot) -> Bool {
  require @free > 0

  // A count that has reached the flash doesn't go down.
  proved require if slot is :record(record) { record.count >= count_in(@saved, record.code) }
  claim @free == old @free - 1 and @wasted.slots == old @wasted.slots + Int(not result)
  claim Flash.write.calls.size == 1

  // It's saved only if its own bytes were written to the next slot, and then read back from there.
  spec at = address(old @layout, old @active, (old self).next_slot())
  claim Flash.write(address: at, bytes: encode(slot)) called
  claim any Flash.read(from) returned bytes { from == at and result == (bytes == encode(slot)) }

  is_saved = write_and_verify(address(@layout, @active, @next_slot()), slot)
  @free -= 1
  @wasted = proof_only(Tally { slots: @wasted.slots + Int(not is_saved) })
  if is_saved { @saved = proof_only(with_slot(@saved, slot)) }
  is_saved
}

// Whether the spare isn't erased, and no erase is under way.
pub fn Log.is_idle(self) -> Bool { @spare is :unerased(_) | :given_up }

pub fn Log.is_erasing(self) -> Bool { @spare is :erasing(_) }
pub fn Log.is_paused(self) -> Bool { @spare is :erasing(erase) and erase.is_paused }

// Whether an erase or a move is under way.
pub spec fn Log.is_busy(self) -> Bool { @spare is :erasing(_) | :filling(_) }

pub fn Log.start_erase(edit self) {
  require @is_idle()

  // The sector that has the records is never erased.
  claim before Flash.start_erase(sector) {
    not (old self).is_sealed() or sector != old @layout.first_sector + old @active
  }

  Flash.start_erase(Int(@layout.first_sector) + @spare_sector)
  failures = if @spare is :unerased(so_far) { so_far } else { @tries() }
  @spare = :erasing(Erase { failures })
}

// Lets the active sector be written. It doesn't wait again for an erase that's already paused.
pub fn Log.pause_erase(edit self) {
  :erasing(erase) = @spare else return
  if erase.is_paused { return }

  Flash.pause_erase()
  @spare = :erasing(Erase { ..erase, is_paused: true })
}

pub fn Log.poll_erase(edit self) {
  require @is_erasing()

  :erasing(erase) = @spare else never
  failures = erase.failures
  match Flash.poll_erase() {
    :busy => @spare = :erasing(Erase { failures })
    :done => @spare = :erased
    :failed => {
      @try_another_spare()
      @spare = if failures >= @tries() - 1 { :given_up } else { :unerased(failures + 1) }
    }
  }
}

fn Log.spares(self) -> Size { Int(@layout.sectors) - Int(@is_sealed()) }

// The background work gives up once this many erases have failed in a row.
fn Log.tries(self) -> Size { tries_for_a_spare * @spares() }

// Waits until a spare is erased, or else gives up. An erase that's under way doesn't count as a
// try, so each spare gets one that begins in this call.
pub fn Log.erase_a_spare(edit self) {
  proved require @spare is not :filling(_)
  claim @spare is :erased | :given_up

  @wait_for_erase()
  for _ in 0..@spares() {
    if @try_to_erase() { return }
  }

  @spare = :given_up
}

// Waits for the spare's erase, starting one if need be, and returns whether it's now erased.
fn Log.try_to_erase(edit self) -> Bool {
  if @is_idle() { @start_erase() }
  @wait_for_erase()
  @spare == :erased
}

pub fn Log.wait_for_erase(edit self) {
  claim not @is_erasing()
  claim if old @spare is not :filling(_) { @spare is not :filling(_) }

  while @is_erasing() { @poll_erase() }
}

// Whether the spare that `find` would choose is fully erased.
pub fn Log.is_next_sector_erased(self) -> Bool {
  @spare == :erased and @spare_sector == sector_after(@layout, @active)
}

// A half-erased sector can read as blank too, so the caller has to know that
// `is_next_sector_erased` was true when the last run ended.
pub fn Log.trust_spare_if_blank(edit self) {
  for slot in 0..@slots {
    if @read_in(@spare_sector, u16(slot)) != erased_slot { return }
  }

  @spare = :erased
}

pub fn Log.begin_move(edit self) {
  require @spare == :erased

  @spare = :filling(Filling { copied: 0, next_slot: 1 })
  @copies = proof_only(Contents())
}

pub spec fn Log.has_copied(self, count: Int) -> Bool {
  @spare is :filling(filling) and filling.copied == count
}

// Copies one more record to the spare, or seals it if it has them all. Between the steps of a move,
// records may be added at the end, and any that's appended has to be passed to `mirror` too.
pub fn Log.step_move(edit self, records: [Record], is_forgetting: Bool = false) {
  proved require @spare is :filling(filling) and filling.copied <= records.size

  // The seal takes no count down either, except those of the records that are being forgotten.
  proved require not @has_copied(records.size)
    or loses_nothing(@copies, @saved)
    or (is_forgetting and every record in records {
      count_in(@copies, record.code) >= count_in(@saved, record.code)
    })

  claim if @spare is :filling(filling) { filling.copied <= records.size }
  claim @free == old @free or @free >= @min_free
  claim @is_idle() or @spare is :filling(_)
  claim Flash.write.calls.size <= 1

  :filling(filling) = @spare else never
  if filling.next_slot + (records.size - filling.copied) + @min_free > @slots {
    @try_another_spare()  // Too many of its slots have failed.
  } else if @generation == u64.max_value() {
    @try_another_spare()  // No seal could outrank the active one.
  } else if filling.copied < records.size {
    is_saved = @copy_record(filling.next_slot, records[filling.copied])
    copied = filling.copied + Int(is_saved)
    @spare = :filling(Filling { copied, next_slot: filling.next_slot + 1 })
  } else if @write_spare(0, :seal(Seal { generation: @generation + 1, layout: @layout })) {
    @generation += 1
    @saved = proof_only(@copies)
    @wasted = proof_only(Tally { slots: 0 })
    @free = u16(@slots - filling.next_slot)
    (@active, @spare_sector) = (@spare_sector, sector_after(@layout, @spare_sector))
    @spare = :unerased(0)
  } else {
    @try_another_spare()
  }
}

// Updates the spare's copy of a record, if it has one, so that sealing it can't undo an append.
pub fn Log.mirror(edit self, place: u16, record: Record) {
  claim if @spare is :filling(now) {
    old @spare is :filling(before) and now.copied == before.copied
  }

  claim @is_erasing() == (old self).is_erasing()
  claim Flash.write.calls.size <= Int(old @spare is :filling(_))

  :filling(filling) = @spare else return
  if place >= filling.copied { return }

  if filling.next_slot < @slots and @copy_record(filling.next_slot, record) {
    @spare = :filling(Filling { ..filling, next_slot: filling.next_slot + 1 })
  } else {
    @try_another_spare()
  }
}

pub fn Log.abandon_move(edit self) {
  if @spare is :filling(_) { @spare = :unerased(0) }
}

// Makes a whole move, waiting for its erase. Returns false if every spare sector failed, in which
// case the log is as it was. It may leave out a saved record only if it `is_forgetting`.
pub fn Log.move_now(edit self, records: [Record], is_forgetting: Bool = false) -> Bool {
  proved require records.all_distinct(record => record.code)
  proved require overstates_none(@saved, records) and (is_forgetting or is_within(@saved, records))
  claim if result { holds_just(@saved, records) } else { identical(@saved, old @saved) }
  claim if result { @free >= @min_free } else { @has_space_of(old self) }
  claim @is_idle()
  claim stays_in(old @layout)

  generation = @generation
  @abandon_move()

  // Once a sector is in use, this is one attempt more than there are spares, since the first may go
  // on an erase from before this call. `erase_a_spare` waits for that one outside its loop.
  for attempt in 0..@layout.sectors {
    invariant attempt == 0 or @is_idle()
    invariant @has_space_of(old self)

    if @try_to_erase() { @begin_move() }
    while @spare is :filling(_) {
      invariant if @generation == generation {
        identical(@saved, old @saved) and @has_space_of(old self)
      } else {
        holds_just(@saved, records) and @is_idle() and @free >= @min_free
      }

      invariant if @spare is :filling(filling) {
        filling.copied <= records.size and holds_just(@copies, records[..filling.copied])
      }

      @step_move(records, is_forgetting)
    }

    if @generation != generation { return true }
  }

  false
}

pub spec fn Log.has_space_of(self, other: Log) -> Bool {
  @free == other.free and @wasted.slots == other.wasted.slots
}

// The sectors take turns, which spreads the wear and gets past any that are worn out.
fn Log.try_another_spare(edit self) {
  next = sector_after(@layout, @spare_sector)
  @spare_sector = if @is_sealed() and next == @active { sector_after(@layout, next) } else { next }
  @spare = :unerased(0)
}

fn Log.copy_record(edit self, at: Size, record: Record) -> Bool {
  proved require at < @slots

  if not @write_spare(at, :record(record)) { return false }
  @copies = proof_only(@copies.with_entry(record.code, record))
  true
}

fn Log.write_spare(self, at: Size, slot: Slot) -> Bool {
  proved require at < @slots

  write_and_verify(address(@layout, @spare_sector, at), slot)
}

// What's read back decides, and not what the chip reports. If a seal that seemed to have failed
// were found at the next startup, it would hide all that was appended to the old sector after it.
fn write_and_verify(at: Size, slot: Slot) -> Bool {
  bytes = encode(slot)
  Flash.write(at, bytes)
  Flash.read(at) == bytes
}

fn sector_after(layout: Layout, sector: u32) -> u32 {
  proved require sector < layout.sectors

  if sector + 1 < layout.sectors { sector + 1 } else { 0 }
}

fn address(layout: Layout, sector: u32, slot: Size) -> Size {
  proved require layout.sector_size / slot_size <= max_slots and slot <= max_slots

  (Int(layout.first_sector) + sector) * layout.sector_size + slot * slot_size
}
