// When critical records are held, written and refused. Nothing here can see a lesser record.
//
// A record may wait if the capacitor has time for it (budget.stet) and the sector has an erased
// slot for it (space.stet).

import ../flash { Flash }
import ./area { Area }
import ./budget { Budget, write_times, writes_in_a_call }
import ./draft { Draft }
import ./log { Log, stays_in }
import ./record { Record, Snapshot, with_report }
import ./retention { Retention }
import ./space {
  has_erased_space, has_its_slots, has_slot_to_spare, is_drained, is_stranded, keeps_its_slots,
  needs_move, note_slots, slots_to_accept,
}

pub type Refusal = table_full | no_erased_space | write_failed

Refusal is Shown {
  fn text(self) -> Text {
    match self {
      :table_full => "there's no room for another fault code at this priority"
      :no_erased_space => "the critical records have used erased space faster than ticks made it"
      :write_failed => "the record had to be saved at once, and the flash failed to write"
    }
  }
}

// The backlog can be saved on the capacitor: there's time for it, and erased space. Only a plan can
// leave it short of space, and only after two failed writes.
pub spec fn is_covered(area: Area, budget: Budget) -> Bool {
  budget.covers(area.table.waiting, area.log.is_erasing())
    and (has_its_slots(area) or area.log.wasted.slots >= 2)
    and area.log.min_free >= area.table.capacity + note_slots + slots_to_accept
}

// Once no spare would erase, none is tried, and the plan keeps all its time.
pub spec fn stays_given_up(before: Area, after: Area) -> Bool {
  before.log.spare != :given_up or (after.log.spare == :given_up and Flash.start_erase never called)
}

// Whether erased space has run out, or will with no sector to move to.
pub fn needs_flush(area: Area) -> Bool { not has_erased_space(area) or area.log.spare == :given_up }

// The background work keeps a spare erased, unless it has given up on them all.
fn wants_erase(area: Area) -> Bool { area.log.spare is :unerased(_) }

// The limit tightens as soon as an erase is wanted, so that the backlog shrinks until it can begin.
pub fn waiting_limit(area: Area, budget: Budget) -> Size {
  budget.records(is_erasing: wants_erase(area) or area.log.is_erasing())
}

// How many more waiting records the capacitor has time for. It's negative while the backlog is too
// large for the erase.
fn budget_left(area: Area, budget: Budget) -> Int {
  waiting_limit(area, budget) - area.table.waiting
}

// Returns the record to write when the fault at `place` finds the backlog full. It's that fault's
// own, so that the others stay where their repeats are free, unless one of them seems to have
// stopped. But no record's first save may overtake an earlier record's.
fn place_to_write(area: Area, place: u16) -> u16 {
  proved require place < area.table.capacity

  wanted = area.table.quiet_since_write_of(place) else place
  min(wanted, area.table.first_unsaved)
}

pub fn report(edit area: Area, budget: Budget, code: u32, snapshot: Snapshot, now: Size) {
  proved require is_covered(area, budget) and area.is_sound()
  claim is_covered(area, budget) and keeps_its_slots(old area, area)
  claim area.is_sound()

  // The budget allows for one wait. So a report that has waited leaves no erase running, which the
  // plan would have to wait for too.
  claim write_times() <= writes_in_a_call and Flash.pause_erase.calls.size <= 1
  claim Flash.start_erase never called or Flash.pause_erase never called
  claim before Flash.poll_erase() { Flash.pause_erase never called }
  claim if Flash.pause_erase called { area.log.is_paused() }

  claim area.table.all()
    == if succeeds {
      with_report((old area).table.all(), code, snapshot)
    } else {
      (old area).table.all()
    }

  // A record is accepted only if it's waiting, and so is covered, or has just been saved.
  claim if succeeds {
    not is_stranded(area)
      and (old area).table.place_for(code) is some(at)
      and (area.table.is_waiting(at) or last Area.save(place: at) returned true)
  }

  // It's refused only for a full table, a lack of erased space or a failed write.
  claim if fails {
    (old area).table.place_for(code) is none
      or old area.log.free < old area.table.waiting + note_slots + slots_to_accept
      or Log.append returned false
  }

  claim stays_given_up(old area, area)
  claim if fails :no_erased_space { not has_erased_space(old area) }

  place = area.table.place_for(code) else fail Refusal.table_full
  if area.table.is_waiting(place) and not is_stranded(area) {
    return area.table.repeat(place, snapshot)
  }

  if not has_erased_space(area) { fail Refusal.no_erased_space }

  is_erase_wanted = wants_erase(area)

  // The erase may have ended since the last tick, as it has if another report waited it out.
  if budget_left(area, budget) <= 0 and area.log.is_erasing() { area.log.poll_erase() }

  record = area.table.after_report(place, code, snapshot)
  if budget_left(area, budget) > 0 { return area.table.store_waiting(place, record, now) }

  area.log.pause_erase()
  if not admit_by_writing(edit area, place, record, now) { fail Refusal.write_failed }

  // Reports like this one are writes until the erase is over. Left to the ticks, that could take so
  // long that they'd fill the sector, and call for another erase. There's time for one step toward
  // it, unless that went on the poll.
  if is_erase_wanted {
    if budget_left(area, budget) < 0 {
      save_if_slot_to_spare(edit area)
    } else {
      area.log.start_erase()
    }
  }
}

// Takes a record without letting the backlog grow. Returns false if the write fails.
fn admit_by_writing(edit area: Area, place: u16, record: Record, now: Size) -> Bool {
  proved require area.is_sound() and area.log.free > 0
  proved require area.table.is_place_of(place, record.code)
    and not area.table.waiting_places().has(place)
  proved require place == area.table.size or record.count >= area.table.all()[place].count
  claim area.is_sound()
  claim area.table.waiting == old area.table.waiting and area.log.free == old area.log.free - 1
  claim area.log.is_erasing() == (old area.log).is_erasing()
  claim if old area.log.spare is not :filling(_) { area.log.spare == old area.log.spare }
  claim Flash.write.calls.size <= 1 + Int(old area.log.spare is :filling(_))
  claim area.table.all()
    == if result { (old area).table.all_with(place, record) } else { (old area).table.all() }

  claim if result {
    area.table.is_waiting(place) or last Area.save(place: place) returned true
  } else {
    Log.append returned false
  }

  written = place_to_write(area, place)
  if written == place { return area.save_directly(place, record) }

  if not area.save_waiting(written) { return false }
  area.table.store_waiting(place, record, now)
  true
}

// Takes the next step of the background work, and never waits for an erase.
pub fn tick(edit area: Area, budget: Budget, now: Size) {
  proved require is_covered(area, budget) and area.is_sound()
  claim is_covered(area, budget) and keeps_its_slots(old area, area)
  claim area.is_sound()
  claim Flash.write.calls.size <= 1
  claim stays_given_up(old area, area)

  // Outside an erase or a move, a record that's due is written while there's any slot to spare,
  // unless the slots are short and a move begins.
  spec is_short = old area.log.free <= space.for_every_code(old area)
  claim if not (old area).log.is_busy() and (old area).is_due(now) {
    old area.log.free <= old area.table.waiting
      or Area.save_longest_waiting called
      or (is_short and area.log.spare is :filling(_))
  }

  // Once the spare is erased, no tick takes a slot that a report could be refused for.
  claim if is_short and old area.log.spare is :erased | :filling(_) {
    area.log.free >= old area.log.free or area.log.free >= space.for_every_code(area)
  }

  match area.log.spare {
    :unerased(_) | :given_up => {
      // A backlog that only gathers repeats uses no slots, so the erase can wait until it's due.
      is_pressing = budget_left(area, budget) < 0 and needs_move(area)
      if area.is_due(now) or is_pressing { save_if_slot_to_spare(edit area) }
      if wants_erase(area) and budget_left(area, budget) >= 0 { area.log.start_erase() }
    }
    :erasing(_) => area.log.poll_erase()
    :erased => {
      // A record waits for the move that's about to begin, rather than take a slot that a report
      // needs.
      if area.is_due(now) and area.log.free > space.for_every_code(area) {
        save_if_slot_to_spare(edit area)
      }

      if needs_move(area) { area.log.begin_move() }
    }
    :filling(_) => area.log.step_move(area.table.all())
  }
}

// Saves the backlog, and then waits for a spare's erase, which leaves the chip idle. The backlog
// goes first, with one write for each record, so it's within the budget if the supply fails now.
// If failed writes leave it no slot to spare, only a move can save it.
pub fn flush(edit area: Area, budget: Budget) {
  proved require is_covered(area, budget) and area.is_sound()
  claim is_covered(area, budget) and keeps_its_slots(old area, area)
  claim area.is_sound()
  claim area.log.spare is :erased | :given_up and is_drained(area)
  claim has_erased_space(area) or Area.move_now returned false
  claim area.table.all() == (old area).table.all() and area.log.spare is not :filling(_)
  claim if old area.table.waiting == 0 {
    area.table.waiting == 0 and (has_erased_space(area) or not has_erased_space(old area))
  }

  // No waiting record is left until after an erase.
  claim before Area.save_longest_waiting(_) {
    Flash.start_erase never called and Flash.poll_erase never called
  }

  claim before Area.move_now(moving) { is_drained(moving) }

  area.log.abandon_move()
  area.log.pause_erase()
  drain(edit area)

  if needs_move(area) { _ = area.move_now() }
  area.log.erase_a_spare()
}

// Saves the backlog, for as long as there's a slot to spare. No erase may be running.
pub fn drain(edit area: Area) {
  proved require area.is_sound() and area.log.spare is not :filling(_)
  claim area.is_sound() and is_drained(area) and keeps_its_slots(old area, area)
  claim stays_in(old area.log.layout)

  while area.table.waiting > 0 and has_slot_to_spare(area) {
    invariant keeps_its_slots(old area, area) and area.log.spare is not :filling(_)

    _ = area.save_longest_waiting()
  }
}

// Flushes, and then ends the drive. Returns how many records it forgot, or none if either fails.
pub fn end_drive(edit area: Area, budget: Budget, retention: Retention, edit draft: Draft) -> u16? {
  proved require is_covered(area, budget) and area.is_sound()
  proved require draft.capacity >= area.table.capacity
  claim is_covered(area, budget) and keeps_its_slots(old area, area)
  claim area.is_sound()
  claim not area.log.is_erasing() and is_drained(area)
  claim area.has_ended(old area, retention, result)
    or (result is none and area.is_stuck_as(old area))
  claim if result is not none {
    area.table.waiting == 0 and has_erased_space(area) and area.log.spare == :erased
  }

  claim before Area.end_drive(ending, _, _, _) { is_drained(ending) }

  flush(edit area, budget)
  is_flushed = not needs_flush(area)
  forgotten = area.end_drive(retention, kept_slots: space.to_accept(waiting: 0), edit draft)
  if not is_flushed { return none }

  // The end may have used the spare, or brought on a move. If that move fails, there's still space.
  flush(edit area, budget)
  if area.log.spare == :given_up { none } else { forgotten }
}

fn save_if_slot_to_spare(edit area: Area) {
  proved require area.table.waiting > 0 and area.log.spare is not :filling(_)
  proved require area.is_sound()
  claim area.is_sound()
  claim area.log.spare == old area.log.spare
  claim area.table.waiting <= old area.table.waiting
  claim keeps_its_slots(old area, area) and area.log.wasted.slots >= old area.log.wasted.slots

  if has_slot_to_spare(area) { _ = area.save_longest_waiting() }
}
