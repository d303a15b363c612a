// One priority's sectors in flash.
//
// The active sector holds a seal and then a log, in which a record's later slots replace its
// earlier ones, and the end of a drive ages every record before it. Before it fills up, the log
// moves: a spare sector is erased, given a copy of every record, and only then sealed with the next
// generation. So the newest sealed sector always has everything, and a move can be cut short any
// number of times without using anything up.

import ../flash { Flash, SlotBytes, erased_slot, slot_size }
import ./contents {
  Contents, count_in, holds_just, is_within, loses_nothing, overstates_none, with_slot,
}
import ./record { Record }
import ./slot { Layout, Seal, Slot, decode, encode }

pub const max_slots = 32_768

// An erase may fail once by chance, so the background work tries each spare this many times.
const tries_for_a_spare = 3

// While it's :filling, the spare has the first `copied` records.
pub type Spare = needs_erase | erasing | erased | filling(Filling)

pub data Filling { copied: Size, next_slot: Size }

pub spec data Tally { slots: Int }

pub type Log {
  pub readonly layout: Layout,
  pub readonly slots: u16,
  // A move has to leave this many slots erased.
  pub readonly min_free: u16,
  // This is 0 until a sector has been sealed, and till then no sector is active.
  generation: u64 = 0,
  active: u32,
  // The number of erased slots at the end of the active sector.
  pub readonly free: u16 = 0,
  spare: u32,
  pub readonly spare_state: Spare = :needs_erase,
  // Whether the spare's erase has been paused since it was last started or polled.
  pub readonly is_paused: Bool = false,
  // The erases that have failed since the last one that didn't, and whether that's too many.
  failed_erases: u32 = 0,
  is_worn_out: Bool = false,
  // What the active sector holds and, while it's :filling, the spare.
  pub readonly saved: ProofOnly<Contents> = proof_only(Contents()),
  pub readonly copies: ProofOnly<Contents> = proof_only(Contents()),
  // The appends that have failed since the startup or the last move.
  pub readonly wasted: ProofOnly<Tally> = proof_only(Tally { slots: 0 }),
}
  claim @wasted.slots >= 0
  claim @layout.sectors >= 2 and @free <= @slots
  claim @slots == @layout.sector_size / slot_size and @slots <= max_slots
  claim @active < @layout.sectors and @spare < @layout.sectors
  claim @generation == 0 or @spare != @active
  claim if @spare_state is :filling(filling) { filling.next_slot > 0 }

// Every write and erase so far has been in this layout's sectors.
pub spec fn stays_in(layout: Layout) -> Bool {
  first = layout.first_sector
  end = first + layout.sectors
  (every Flash.start_erase(sector) returned _ { first <= sector < end })
    and every Flash.write(at, _) returned _ {
      first * layout.sector_size <= at < end * layout.sector_size
    }
}

// The flash holds records that were saved with other sizes or numbers of sectors.
pub data OtherLayout {}

// Finds the active sector. Nothing can be appended until `resume_at` or a move.
pub fn Log.find(layout: Layout, min_free: u16) -> Log {
  require layout.sectors >= 2, layout.sector_size / slot_size <= max_slots
  claim if succeeds {
    result.spare_state == :needs_erase
      and result.layout == layout
      and result.min_free == min_free
      and result.slots == layout.sector_size / slot_size
  }

  var generation: u64 = 0, active = layout.sectors - 1
  for sector in 0..layout.sectors {
    if decode(Flash.read(address(layout, u32(sector), 0))) is some(:seal(seal)) {
      if seal.layout != layout { fail OtherLayout {} }
      if seal.generation > generation { (generation, active) = (seal.generation, u32(sector)) }
    }
  }

  slots = u16(layout.sector_size / slot_size)
  Log { layout, slots, min_free, generation, active, spare: sector_after(layout, active) }
}

// Whether a seal lies inside one of these sectors, where only another layout can have put it.
pub fn Log.has_stray_seal(self) -> Bool {
  for sector in 0..@layout.sectors {
    for slot in 1..@slots {
      if decode(Flash.read(address(@layout, u32(sector), slot))) is some(:seal(_)) { return true }
    }
  }

  false
}

pub fn Log.is_sealed(self) -> Bool { @generation > 0 }

pub fn Log.read(self, slot: u16) -> SlotBytes {
  require @is_sealed(), slot < @slots

  Flash.read(address(@layout, @active, slot))
}

// Returns what's in this slot, if it's whole. A startup reads each slot in turn.
pub fn Log.load(edit self, slot: u16) -> Slot? {
  require @is_sealed(), slot < @slots

  found = try decode(@read(slot))
  @saved = proof_only(with_slot(@saved, found))
  found
}

// Returns the slot after the last one that doesn't read as erased, or 0 if no sector is active.
pub fn Log.end(self) -> u16 {
  claim result <= @slots and (result == 0 or @is_sealed())

  if not @is_sealed() { return 0 }

  var end = @slots
  while end > 0 and @read(end - 1) == erased_slot { end -= 1 }
  end
}

// Returns how many different codes the active sector has.
pub fn Log.count_codes(self) -> Size {
  var codes = Set<u32>()
  for slot in 1..@end() {
    if decode(@read(u16(slot))) is some(:record(record)) { codes.add(record.code) }
  }

  codes.size
}

pub fn Log.next_slot(self) -> u16 { @slots - @free }

// The caller has to know that no write to this slot or a later one was ever begun.
pub fn Log.resume_at(edit self, slot: u16) {
  require @is_sealed(), slot <= @slots

  @free = @slots - slot
}

// Nothing more can be appended until a move.
pub fn Log.give_up_space(edit self) { @free = 0 }

// Returns whether the slot was saved. One that wasn't is still used up.
pub fn Log.append(edit self, slot: Slot) -> Bool {
  require @free > 0

  // A count that has reached the flash doesn't go down.
  proved require if slot is :record(record) { record.count >= count_in(@saved, record.code) }
  claim @free == old @free - 1 and @wasted.slots == old @wasted.slots + Int(not result)
  claim Flash.write.calls.size == 1

  // It's saved only if its own bytes were written to the next slot, and then read back from there.
  spec at = address(old @layout, old @active, (old self).next_slot())
  claim Flash.write(address: at, bytes: encode(slot)) called
  claim any Flash.read(from) returned bytes { from == at and result == (bytes == encode(slot)) }

  is_saved = write_and_verify(address(@layout, @active, @next_slot()), slot)
  @free -= 1
  @wasted = proof_only(Tally { slots: @wasted.slots + Int(not is_saved) })
  if is_saved { @saved = proof_only(with_slot(@saved, slot)) }
  is_saved
}

pub fn Log.start_erase(edit self) {
  require @spare_state == :needs_erase

  // The sector that has the records is never erased.
  claim before Flash.start_erase(sector) {
    not (old self).is_sealed() or sector != old @layout.first_sector + old @active
  }

  Flash.start_erase(Int(@layout.first_sector) + @spare)
  @spare_state = :erasing
  @is_paused = false
}

// Lets the active sector be written. It doesn't wait again for an erase that's already paused.
pub fn Log.pause_erase(edit self) {
  if @spare_state != :erasing or @is_paused { return }

  Flash.pause_erase()
  @is_paused = true
}

pub fn Log.poll_erase(edit self) {
  require @spare_state == :erasing

  @is_paused = false
  match Flash.poll_erase() {
    :busy => {}
    :done => (@spare_state, @failed_erases, @is_worn_out) = (:erased, 0, false)
    :failed => {
      @try_another_spare()
      @failed_erases = @failed_erases.saturating_add(1)
      if @failed_erases >= tries_for_a_spare * @spares() { @is_worn_out = true }
    }
  }
}

fn Log.spares(self) -> Int { Int(@layout.sectors) - Int(@is_sealed()) }

// Whether the background work should start an erase.
pub fn Log.wants_erase(self) -> Bool { @spare_state == :needs_erase and not @is_worn_out }

// No spare would erase, so only the calls that wait for erases try again.
pub fn Log.has_given_up(self) -> Bool { @spare_state == :needs_erase and @is_worn_out }

// Waits until a spare is erased, or else gives up after a new try of each one.
pub fn Log.erase_a_spare(edit self) {
  proved require @spare_state is not :filling(_)
  claim @spare_state == :erased or @has_given_up()

  @wait_for_erase()
  for _ in 0..@spares() {
    if @spare_state == :erased { return }
    @start_erase()
    @wait_for_erase()
  }

  if @spare_state != :erased { @is_worn_out = true }
}

pub fn Log.wait_for_erase(edit self) {
  claim @spare_state != :erasing
  claim if old @spare_state is not :filling(_) { @spare_state is not :filling(_) }

  while @spare_state == :erasing { @poll_erase() }
}

// Whether the spare that `find` would choose is fully erased.
pub fn Log.is_next_sector_erased(self) -> Bool {
  @spare_state == :erased and @spare == sector_after(@layout, @active)
}

// A half-erased sector can read as blank too, so the caller has to know that
// `is_next_sector_erased` was true when the last run ended.
pub fn Log.trust_spare_if_blank(edit self) {
  for slot in 0..@slots {
    if Flash.read(address(@layout, @spare, slot)) != erased_slot { return }
  }

  @spare_state = :erased
}

pub fn Log.begin_move(edit self) {
  require @spare_state == :erased

  @spare_state = :filling(Filling { copied: 0, next_slot: 1 })
  @copies = proof_only(Contents())
}

pub spec fn Log.has_copied(self, count: Int) -> Bool {
  @spare_state is :filling(filling) and filling.copied == count
}

// Copies one more record to the spare, or seals it if it has them all. Between the steps of a move,
// records may be added at the end, and any that's appended has to be passed to `mirror` too.
pub fn Log.step_move(edit self, records: [Record], is_forgetting: Bool = false) {
  proved require @spare_state is :filling(filling) and filling.copied <= records.size

  // The seal takes no count down either, except those of the records that are being forgotten.
  proved require not @has_copied(records.size)
    or loses_nothing(@copies, @saved)
    or (is_forgetting and every record in records {
      count_in(@copies, record.code) >= count_in(@saved, record.code)
    })

  claim if @spare_state is :filling(filling) { filling.copied <= records.size }
  claim @free == old @free or @free >= @min_free
  claim @spare_state is :needs_erase | :filling(_)
  claim Flash.write.calls.size <= 1

  :filling(filling) = @spare_state else never
  if filling.next_slot + (records.size - filling.copied) + @min_free > @slots {
    @try_another_spare()  // Too many of its slots have failed.
  } else if @generation == u64.max_value() {
    @try_another_spare()  // No seal could outrank the active one.
  } else if filling.copied < records.size {
    is_saved = @copy_record(filling.next_slot, records[filling.copied])
    copied = filling.copied + Int(is_saved)
    @spare_state = :filling(Filling { copied, next_slot: filling.next_slot + 1 })
  } else if @write_spare(0, :seal(Seal { generation: @generation + 1, layout: @layout })) {
    @generation += 1
    @saved = proof_only(@copies)
    @wasted = proof_only(Tally { slots: 0 })
    @free = u16(@slots - filling.next_slot)
    (@active, @spare) = (@spare, sector_after(@layout, @spare))
    @spare_state = :needs_erase
  } else {
    @try_another_spare()
  }
}

// Updates the spare's copy of a record, if it has one, so that sealing it can't undo an append.
pub fn Log.mirror(edit self, place: u16, record: Record) {
  claim if @spare_state is :filling(now) {
    old @spare_state is :filling(before) and now.copied == before.copied
  }

  claim (@spare_state == :erasing) == (old @spare_state == :erasing)
  claim Flash.write.calls.size <= Int(old @spare_state is :filling(_))

  :filling(filling) = @spare_state else return
  if place >= filling.copied { return }

  if filling.next_slot < @slots and @copy_record(filling.next_slot, record) {
    @spare_state = :filling(Filling { ..filling, next_slot: filling.next_slot + 1 })
  } else {
    @try_another_spare()
  }
}

pub fn Log.abandon_move(edit self) {
  if @spare_state is :filling(_) { @spare_state = :needs_erase }
}

// Makes a whole move, waiting for its erase. Returns false if every spare sector failed, in which
// case the log is as it was. It may leave out a saved record only if it `is_forgetting`.
pub fn Log.move_now(edit self, records: [Record], is_forgetting: Bool = false) -> Bool {
  proved require records.all_distinct(record => record.code)
  proved require overstates_none(@saved, records) and (is_forgetting or is_within(@saved, records))
  claim if result { holds_just(@saved, records) } else { identical(@saved, old @saved) }
  claim if result { @free >= @min_free } else { @has_space_of(old self) }
  claim @spare_state == :needs_erase
  claim stays_in(old @layout)

  generation = @generation
  @abandon_move()
  for attempt in 0..@layout.sectors {
    invariant attempt == 0 or @spare_state == :needs_erase
    invariant @has_space_of(old self)

    if @spare_state == :needs_erase { @start_erase() }
    @wait_for_erase()
    if @spare_state == :erased { @begin_move() }
    while @spare_state is :filling(_) {
      invariant if @generation == generation {
        identical(@saved, old @saved) and @has_space_of(old self)
      } else {
        holds_just(@saved, records) and @spare_state == :needs_erase and @free >= @min_free
      }

      invariant if @spare_state is :filling(filling) {
        filling.copied <= records.size and holds_just(@copies, records[..filling.copied])
      }

      @step_move(records, is_forgetting)
    }

    if @generation != generation { return true }
  }

  false
}

pub spec fn Log.has_space_of(self, other: Log) -> Bool {
  @free == other.free and @wasted.slots == other.wasted.slots
}

// The sectors take turns, which spreads the wear and gets past any that are worn out.
fn Log.try_another_spare(edit self) {
  next = sector_after(@layout, @spare)
  @spare = if @is_sealed() and next == @active { sector_after(@layout, next) } else { next }
  @spare_state = :needs_erase
}

fn Log.copy_record(edit self, at: Size, record: Record) -> Bool {
  proved require at < @slots

  if not @write_spare(at, :record(record)) { return false }
  @copies = proof_only(@copies.with_entry(record.code, record))
  true
}

fn Log.write_spare(self, at: Size, slot: Slot) -> Bool {
  proved require at < @slots

  write_and_verify(address(@layout, @spare, at), slot)
}

// What's read back decides, and not what the chip reports. If a seal that seemed to have failed
// were found at the next startup, it would hide all that was appended to the old sector after it.
fn write_and_verify(at: Size, slot: Slot) -> Bool {
  bytes = encode(slot)
  Flash.write(at, bytes)
  Flash.read(at) == bytes
}

fn sector_after(layout: Layout, sector: u32) -> u32 {
  proved require sector < layout.sectors

  if sector + 1 < layout.sectors { sector + 1 } else { 0 }
}

fn address(layout: Layout, sector: u32, slot: Size) -> Size {
  proved require layout.sector_size / slot_size <= max_slots and slot <= max_slots

  (Int(layout.first_sector) + sector) * layout.sector_size + slot * slot_size
}
