// The plan for the capacitor's last milliseconds, and carrying it out.
//
// There's nothing to search or sort when the supply fails. The plan is the front of each priority's
// backlog, which is kept up to date as records are reported and saved.

import ../flash { Flash }
import ./area { Area, are_apart, are_sound }
import ./budget { Budget, plan_notes, share_out, total }
import ./contents { holds }
import ./critical
import ./log { Log }
import ./record { ByPriority, Counts, no_counts }
import ./slot { PlanNote, Slot, Stage }
import ./space { has_slot_to_spare }

// How many records are waiting in memory, and how many of those the plan would write. It writes
// the most urgent priority first, and in each one the records that have waited longest.
pub data Plan { waiting: Counts, planned: Counts }

// A plan, and how many of its records reached the flash.
pub data Progress { waiting: Counts, planned: Counts, saved: Counts }

pub fn plan(areas: ByPriority<Area>, budget: Budget) -> Plan {
  proved require critical.is_covered(areas.critical, budget)
  claim result.planned.critical == min(areas.critical.table.waiting, areas.critical.log.free)
  claim budget.covers(total(result.planned), is_erasing(areas))

  waiting = counts(areas, area => area.table.waiting)
  with_slots = counts(areas, area => min(area.table.waiting, area.log.free))
  Plan { waiting, planned: share_out(budget.records(is_erasing(areas)), with_slots) }
}

pub fn is_erasing(areas: ByPriority<Area>) -> Bool { areas.critical.log.is_erasing() }

// The budget has time for these records, and for all that has been asked of the flash.
pub spec fn keeps_to_time(areas: ByPriority<Area>, budget: Budget, planned: Counts) -> Bool {
  writes = Flash.write.calls.size
  budget.covers(total(planned), is_erasing(areas))
    and (writes == 0
      or budget.time_to_save(writes - plan_notes, is_erasing(areas)) <= budget.capacitor_us)
    and Flash.start_erase never called
    and Flash.poll_erase never called
    and Flash.pause_erase.calls.size
      <= Int(is_erasing(areas) and not areas.critical.log.is_paused())
}

pub fn run(edit areas: ByPriority<Area>, budget: Budget) -> Progress {
  proved require critical.is_covered(areas.critical, budget)
    and are_sound(areas)
    and are_apart(areas)
  proved require are_none_moving(areas)

  // With the erase and the call that may be under way, it never takes longer than the budget.
  claim keeps_to_time(old areas, budget, result.planned)

  // Unless a write fails, every critical record is saved, and each lesser one that was planned.
  claim result.planned.critical
    == min(old areas.critical.table.waiting, old areas.critical.log.free)
  claim if every Log.append returned is_saved { is_saved } { result.saved == result.planned }

  // One failed write, in the plan or before it, costs no critical record either.
  claim if areas.critical.log.wasted.slots <= 1 {
    result.saved.critical == old areas.critical.table.waiting
  }

  // Then the flash has every critical record with its full count, whenever it was reported.
  claim if result.saved.critical == old areas.critical.table.waiting {
    every record in (old areas).critical.table.all() { holds(areas.critical.log.saved, record) }
  }

  claim if result.saved.critical != result.planned.critical {
    identical(areas.warning, old areas.warning) and identical(areas.info, old areas.info)
  }

  // The critical log is finished with before a lesser one is written, so a capacitor that dies
  // among the lesser records leaves it just as a full one does.
  claim before Log.append(next, _) {
    next.layout != old areas.critical.log.layout
      or every Log.append(earlier, _) returned _ { earlier.layout == next.layout }
  }

  // What it counts as saved is the front of each backlog, and it writes no other record.
  claim has_saved_front(old areas.critical, result.saved.critical)
  claim has_saved_front(old areas.warning, result.saved.warning)
  claim has_saved_front(old areas.info, result.saved.info)
  claim before Log.append(_, slot) {
    slot is :plan_note(_) | :short_second_note(_)
      or is_waiting_in(old areas.critical, slot)
      or is_waiting_in(old areas.warning, slot)
      or is_waiting_in(old areas.info, slot)
  }

  // The run can carry on from here.
  claim are_sound(areas) and critical.is_covered(areas.critical, budget)
  claim are_rest_of(areas, old areas, result.saved) and are_none_moving(areas)

  Plan { waiting, planned } = plan(areas, budget)
  var progress = Progress { waiting, planned, saved: no_counts }
  var writes_left = budget.writes(is_erasing(areas))
  if writes_left < plan_notes { return progress }

  areas.critical.log.pause_erase()

  // Another try at this note would hold up the critical records.
  has_first_note = has_slot_to_spare(areas.critical)
    and areas.critical.log.append(full_note(areas, progress, :first_note))
  writes_left -= 1

  // If a write fails, a critical record gets another try, at the cost of all that comes after it.
  progress.saved.critical = save(edit areas.critical, planned.critical, edit writes_left)
  if progress.saved.critical != planned.critical { return progress }

  write_second_note(edit areas, progress, has_first_note, edit writes_left)

  // No note follows these. `startup.follow_lesser` goes by when `save` stops.
  progress.saved.warning = save(edit areas.warning, planned.warning, edit writes_left)
  progress.saved.info = save(edit areas.info, planned.info, edit writes_left)
  progress
}

spec fn are_none_moving(areas: ByPriority<Area>) -> Bool {
  areas.critical.log.spare is not :filling(_)
    and areas.warning.log.spare is not :filling(_)
    and areas.info.log.spare is not :filling(_)
}

pub spec fn are_rest_of(areas: ByPriority<Area>, before: ByPriority<Area>, saved: Counts) -> Bool {
  areas.critical.table.is_rest_of(before.critical.table, saved.critical)
    and areas.warning.table.is_rest_of(before.warning.table, saved.warning)
    and areas.info.table.is_rest_of(before.info.table, saved.info)
}

// Whether the `count` records that have waited longest have each been appended to the area's log.
pub spec fn has_saved_front(area: Area, count: Int) -> Bool {
  count <= area.table.waiting and every at in 0..count {
    any Log.append(log, slot) returned is_saved {
      is_saved and log.layout == area.log.layout and slot == :record(area.table.waiting_at(at))
    }
  }
}

spec fn is_waiting_in(area: Area, slot: Slot) -> Bool {
  any at in 0..area.table.waiting { slot == :record(area.table.waiting_at(at)) }
}

// Returns how many records were saved.
fn save(edit area: Area, planned: u16, edit writes_left: u32) -> u16 {
  proved require planned <= area.table.waiting and area.is_accounted_for()
  claim area.is_accounted_for() and area.table.waiting == old area.table.waiting - result
  claim area.table.is_rest_of(old area.table, result)
  claim has_saved_front(old area, result)
  claim before Log.append(_, slot) { is_waiting_in(old area, slot) }
  claim Flash.write.calls.size == old writes_left - writes_left

  // Each write takes a slot, and saves a record or is wasted. It stops only when it has to.
  claim old area.log.free - area.log.free == old writes_left - writes_left
  claim area.log.wasted.slots - old area.log.wasted.slots == old writes_left - writes_left - result
  claim area.log.wasted.slots >= old area.log.wasted.slots
  claim result == planned or writes_left == 0 or area.log.free == 0
  claim if every Log.append returned is_saved { is_saved } {
    result == min(Int(planned), min(Int(old writes_left), Int(old area.log.free)))
      and writes_left == old writes_left - result
  }

  var saved: u16 = 0
  while saved < planned and writes_left > 0 and area.log.free > 0 {
    invariant area.is_accounted_for()

    // The front of the backlog has been saved, and the rest is still waiting.
    invariant has_saved_front(old area, saved)
    invariant area.table.is_rest_of(old area.table, saved)

    // Each write takes a slot, and none is wasted until one fails.
    invariant old area.log.free - area.log.free == old writes_left - writes_left
    invariant area.log.wasted.slots - old area.log.wasted.slots
      == old writes_left - writes_left - saved
    invariant if every Log.append returned is_saved { is_saved } {
      saved == old writes_left - writes_left
    }

    writes_left -= 1
    if append_longest_waiting(edit area) { saved += 1 }
  }

  saved
}

// Unlike `Area.save_longest_waiting`, it spends no write on a move that will never be finished.
fn append_longest_waiting(edit area: Area) -> Bool {
  proved require area.table.waiting > 0 and area.log.free > 0 and area.is_accounted_for()
  claim area.is_accounted_for()

  place = area.table.longest_waiting()
  if not area.log.append(:record(area.table.all()[place])) { return false }
  area.table.mark_saved(place)
  true
}

// Tells the next startup that it can carry on in the critical log. Without this note it knows less
// and takes more care, but no record is lost.
fn write_second_note(
  edit areas: ByPriority<Area>,
  progress: Progress,
  has_first_note: Bool,
  edit writes_left: u32,
) {
  claim Flash.write.calls.size == old writes_left - writes_left
  claim if every Log.append returned is_saved { is_saved } { writes_left >= old writes_left - 1 }
  claim identical(areas.critical.log.saved, old areas.critical.log.saved)
  claim areas.critical.log.wasted.slots >= old areas.critical.log.wasted.slots

  while writes_left > 0 and has_slot_to_spare(areas.critical) {
    writes_left -= 1

    // Whether a torn write is whole depends on its bits, so those leave out the lesser records.
    note = if has_first_note {
      Slot.short_second_note(writes_left)
    } else {
      full_note(areas, progress, :second_note(writes_left))
    }

    if areas.critical.log.append(note) { return }
  }
}

fn full_note(areas: ByPriority<Area>, progress: Progress, stage: Stage) -> Slot {
  var next_slots = counts(areas, area => area.log.next_slot())
  next_slots.critical += 1
  :plan_note(PlanNote {
    waiting: progress.waiting,
    planned: progress.planned,
    stage,
    next_slots,
    is_spare_erased: areas.critical.log.is_next_sector_erased(),
  })
}

fn counts(areas: ByPriority<Area>, count: fn(Area) -> u16) -> Counts {
  Counts { critical: count(areas.critical), warning: count(areas.warning), info: count(areas.info) }
}
