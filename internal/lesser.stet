// When lesser records are held and written. They're never written as they're reported, and their
// sectors are never erased in the background, since a critical record might have to wait for that.

import ./area { Area }
import ./draft { Draft }
import ./record { Snapshot, with_report }
import ./retention { Retention }
import ./table { Capacity }

// The plan has a slot kept for every record, and at least one more is left for saving early.
pub fn min_free(capacity: Capacity) -> Int { Int(capacity) + 1 }

pub fn slots_needed(capacity: Capacity) -> Int { 1 + Int(capacity) + min_free(capacity) }

pub fn has_erased_space(area: Area) -> Bool { area.log.free > area.table.capacity }

// Whether half of the slots for saving early have gone, of those that any move would leave.
fn needs_move(area: Area) -> Bool {
  capacity = Int(area.table.capacity)
  area.log.free <= capacity + (Int(area.log.slots) - 1 - 2 * capacity) / 2
}

// Between calls, nothing is ever under way in a lesser record's spare sector.
pub spec fn is_at_rest(area: Area) -> Bool { area.log.is_idle() }

pub spec fn has_enough_slots(area: Area) -> Bool {
  area.log.slots >= slots_needed(area.table.capacity)
    and area.log.min_free >= min_free(area.table.capacity)
}

// Returns false if the code is new and the table is full.
pub fn report(edit area: Area, code: u32, snapshot: Snapshot, now: Size) -> Bool {
  proved require area.is_sound()
  claim area.is_sound()
  claim result == ((old area).table.has_code(code) or old area.table.size < area.table.codes)
  claim area.table.all()
    == if result {
      with_report((old area).table.all(), code, snapshot)
    } else {
      (old area).table.all()
    }

  place = area.table.place_for(code) else return false
  if area.table.is_waiting(place) {
    area.table.repeat(place, snapshot)
  } else {
    area.table.store_waiting(place, area.table.after_report(place, code, snapshot), now)
  }

  true
}

// Tries to write one record that has been held long enough, and returns whether there was one.
pub fn tick(edit area: Area, now: Size) -> Bool {
  proved require area.is_sound()
  claim area.is_sound()
  claim if is_at_rest(old area) { is_at_rest(area) }

  if not (area.is_due(now) and has_erased_space(area)) { return false }
  _ = area.save_longest_waiting()
  true
}

// Saves every waiting record, and makes erased space if it's low. Returns false if that fails.
pub fn flush(edit area: Area) -> Bool {
  proved require has_enough_slots(area)
  proved require area.is_sound()
  claim area.is_sound()
  claim if result { area.table.waiting == 0 and has_erased_space(area) }
  claim area.table.all() == (old area).table.all()
  claim if old area.table.waiting == 0 {
    area.table.waiting == 0 and (has_erased_space(area) or not has_erased_space(old area))
  }

  claim if is_at_rest(old area) { is_at_rest(area) }

  while area.table.waiting > 0 and has_erased_space(area) { _ = area.save_longest_waiting() }

  not needs_move(area) or area.move_now()
}

// Flushes, and then ends the drive. Returns how many records it forgot, or none if either fails.
pub fn end_drive(edit area: Area, retention: Retention, edit draft: Draft) -> u16? {
  proved require has_enough_slots(area) and is_at_rest(area)
  proved require area.is_sound() and draft.capacity >= area.table.capacity
  claim area.is_sound() and is_at_rest(area)
  claim area.has_ended(old area, retention, result)
    or (result is none and area.is_stuck_as(old area))
  claim if result is not none { area.table.waiting == 0 and has_erased_space(area) }

  is_flushed = flush(edit area)
  forgotten = area.end_drive(retention, kept_slots: min_free(area.table.capacity), edit draft)
  if not is_flushed { return none }

  // The end may have brought on a move. If that fails, there's still space.
  _ = flush(edit area)
  forgotten
}
