// When critical records are held, written and refused. Nothing here can see a lesser record.

import ../flash { Flash }
import ./area { Area }
import ./budget { Budget, plan_notes, writes_in_a_call }
import ./log { Log }
import ./record { Snapshot, with_report }
import ./table { Capacity }

pub type Refusal = table_full | no_erased_space | write_failed

Refusal is Shown {
  fn text(self) -> Text {
    match self {
      :table_full => "there's no room for another fault code at this priority"
      :no_erased_space => "the critical records have used erased space faster than ticks made it"
      :write_failed => "the record had to be saved at once, and the flash failed to write"
    }
  }
}

// The plan's notes need a slot each, and so does the next startup's.
const note_slots = plan_notes + 1

// A report takes one unclaimed slot, and has to leave one for the writes that drain the backlog.
const slots_to_accept = 2

// The backlog can be saved on the capacitor: there's time for it, and erased space.
pub spec fn is_covered(area: Area, budget: Budget) -> Bool {
  budget.covers(area.table.waiting, area.log.spare_state == :erasing)
    and (area.table.waiting == 0 or area.log.free >= area.table.waiting + note_slots)
    and area.log.min_free >= area.table.capacity + note_slots
}

// A move takes a tick for each record and one for the seal. It begins while there are still enough
// unclaimed slots to accept a report in each of those ticks.
fn move_margin(capacity: Capacity) -> Int { Int(capacity) + slots_to_accept }

// With this many erased slots, even a full backlog doesn't call for a move.
pub fn min_free(capacity: Capacity) -> Int { move_margin(capacity) + capacity + note_slots + 1 }

// A sector holds its seal, a copy of each record, those that changed in the move, and `min_free`.
pub fn slots_needed(capacity: Capacity) -> Int {
  1 + Int(capacity) + move_margin(capacity) + min_free(capacity)
}

// The erased slots that aren't being kept for the emergency plan.
fn unclaimed_slots(area: Area) -> Int { Int(area.log.free) - area.table.waiting - note_slots }

pub fn needs_move(area: Area) -> Bool { unclaimed_slots(area) <= move_margin(area.table.capacity) }

// The limit tightens as soon as an erase is wanted, so that the backlog shrinks until it can begin.
pub fn backlog_limit(area: Area, budget: Budget) -> Size {
  budget.records(is_erasing: area.log.spare_state is :needs_erase | :erasing)
}

// Returns the record to write when the fault at `place` finds the backlog full. It's that fault's
// own, so that the others stay where their repeats are free, unless one of them seems to have
// stopped. But no record's first save may overtake an earlier record's.
fn place_to_write(area: Area, place: u16) -> u16 {
  proved require place < area.table.capacity

  wanted = area.table.quiet_since_write_of(place) else place
  min(wanted, area.table.first_unsaved)
}

pub fn report(edit area: Area, budget: Budget, code: u32, snapshot: Snapshot, now: Size) {
  proved require is_covered(area, budget) and area.is_sound()
  claim is_covered(area, budget)
  claim area.is_sound()
  claim Flash.write.calls.size <= writes_in_a_call

  claim area.table.all()
    == if succeeds {
      with_report((old area).table.all(), code, snapshot)
    } else {
      (old area).table.all()
    }

  // A record is accepted only if it's in the backlog, which is covered, or has just been saved.
  claim if succeeds {
    (old area).table.place_for(code) is some(at)
      and (area.table.is_queued(at) or last Area.save(place: at) returned true)
  }

  // It's refused only for a full table, a lack of erased space or a failed write.
  claim if fails {
    (old area).table.place_for(code) is none
      or unclaimed_slots(old area) < slots_to_accept
      or Log.append returned false
  }

  place = area.table.place_for(code) else fail Refusal.table_full
  if area.table.is_queued(place) { return area.table.repeat(place, snapshot) }
  if unclaimed_slots(area) < slots_to_accept { fail Refusal.no_erased_space }

  record = area.table.after_report(place, code, snapshot)
  if area.table.waiting >= backlog_limit(area, budget) {
    if area.log.spare_state == :erasing { Flash.pause_erase() }

    written = place_to_write(area, place)
    if written == place {
      if not area.save_directly(place, record) { fail Refusal.write_failed }
      return
    }

    if not area.save_waiting(written) { fail Refusal.write_failed }
  }

  area.table.enqueue(place, record, now)
}

// Takes the next step of the background work, and never waits for an erase.
pub fn tick(edit area: Area, budget: Budget, now: Size) {
  proved require is_covered(area, budget) and area.is_sound()
  claim is_covered(area, budget)
  claim area.is_sound()
  claim Flash.write.calls.size <= 1

  match area.log.spare_state {
    :needs_erase => {
      limit = backlog_limit(area, budget)
      if area.is_due(now) or area.table.waiting > limit { save_oldest_if_room(edit area) }
      if area.table.waiting <= limit { area.log.start_erase() }
    }
    :erasing => area.log.poll_erase()
    :erased => {
      if area.is_due(now) { save_oldest_if_room(edit area) }
      if needs_move(area) { area.log.begin_move() }
    }
    :filling(_) => area.log.step_move(area.table.all())
  }
}

// Saves the backlog, and then waits for the spare's erase, which leaves the chip idle. The backlog
// goes first, with one write for each record, so it's within the budget if the supply fails now.
// Returns false if failed writes have used up the erased space.
pub fn flush(edit area: Area, budget: Budget) -> Bool {
  proved require is_covered(area, budget) and area.is_sound()
  claim is_covered(area, budget)
  claim area.is_sound()
  claim if result { area.table.waiting == 0 and area.log.spare_state != :erasing }

  area.log.abandon_move()
  if area.log.spare_state == :erasing { Flash.pause_erase() }
  while area.table.waiting > 0 {
    if unclaimed_slots(area) <= 0 { return false }
    _ = area.save_oldest()
  }

  if needs_move(area) { _ = area.move_now() }
  if area.log.spare_state == :needs_erase { area.log.start_erase() }
  area.log.wait_for_erase()
  true
}

// The record has a slot kept for it, but needs an unclaimed one too in case the write fails.
fn save_oldest_if_room(edit area: Area) {
  proved require area.table.waiting > 0 and area.log.spare_state is not :filling(_)
  proved require area.is_sound()
  claim area.is_sound()
  claim area.log.spare_state == old area.log.spare_state
  claim area.table.waiting <= old area.table.waiting
  claim unclaimed_slots(area) >= min(unclaimed_slots(old area), 0)

  if unclaimed_slots(area) > 0 { _ = area.save_oldest() }
}
