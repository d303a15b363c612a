// Reads what the last run left in flash, and gets erased space ready for this one.

import ../flash { Flash, slot_size }
import ./area { Area, are_sound }
import ./config { Allotment, Config, OpenError, layout, min_free, reserves_fit }
import ./emergency { Progress }
import ./lesser
import ./log { Log, max_slots, stays_in }
import ./record { ByPriority, Counts, Priority, no_counts }
import ./slot { PlanNote, decode }
import ./space
import ./table { Capacity }

// How the last run ended. It may be stale once the critical records have no erased space left and
// no sector to move to, since no note can then be saved.
pub type Shutdown =
  // No critical sector was in use. Either the flash is new, or that sector's first slot has decayed
  // and its records are lost. Any lesser records are still returned.
  | first_start
  // No note of a plan reached the flash. No warning came, the capacitor died at once, the budget
  // had no time for a plan, or the flash failed to write its notes. A plan that the run carried on
  // from doesn't count.
  | no_plan
  // The capacitor died during the plan. Or failed writes left no time or slot for its second note,
  // or to try its last write at a lesser priority again.
  | cut_short(Progress)
  // The plan ran to its end. It saved all that it planned to, unless the flash failed to write.
  | finished(Progress)

// The account of the last run is kept in the critical log, so a first start goes by that alone.
fn is_first_start(areas: ByPriority<Area>) -> Bool { not areas.critical.log.is_sealed() }

// Whether no priority has a sector in use. A first start may still find lesser ones that are.
fn is_unused(areas: ByPriority<Area>) -> Bool {
  is_first_start(areas) and not (areas.warning.log.is_sealed() or areas.info.log.is_sealed())
}

// This only reads, so a config that doesn't match the flash destroys nothing.
pub fn load(config: Config) -> ByPriority<Area> fails OpenError {
  claim if succeeds {
    reserves_fit(config)
      and every priority: Priority { is_loaded(result.get(priority), config, priority) }
  }

  claim Flash.write never called and Flash.start_erase never called

  config.validate()

  // The supply may have come back before the last run's erase had ended.
  while Flash.poll_erase() == :busy {}

  areas = ByPriority {
    critical: load_area(config, :critical),
    warning: load_area(config, :warning),
    info: load_area(config, :info),
  }

  // Another layout's sectors needn't begin where any of these do, and a first start would erase
  // them.
  if is_first_start(areas) {
    for priority in Priority.all {
      if has_stray_seal(areas.get(priority).log) { fail :other_layout }
    }
  }

  areas
}

// Whether a seal lies inside one of the log's sectors, where only another layout can have put it.
fn has_stray_seal(log: Log) -> Bool {
  for sector in 0..log.layout.sectors {
    for slot in 1..log.slots {
      if decode(log.read_in(u32(sector), u16(slot))) is some(:seal(_)) { return true }
    }
  }

  false
}

fn load_area(config: Config, priority: Priority) -> Area fails OpenError {
  proved require config.sector_size / slot_size <= max_slots
  proved require config.fits(priority, config.priorities.get(priority).codes)
  claim if succeeds { is_loaded(result, config, priority) }

  Allotment { codes, hold_ticks, .. } = config.priorities.get(priority)
  log = Log.find(layout(config, priority), u16(min_free(priority, capacity: codes))) catch _ {
    fail :other_layout
  }

  // Earlier settings may have allowed more codes. Then the table, and the erased space that's kept
  // for it, are made large enough for all that were saved. Counting those first would slow every
  // startup.
  too_many = OpenError.too_many_records(priority)
  Area.load(log, codes, capacity: codes, hold_ticks) catch _ {
    capacity = Capacity.of(count_codes(log)) else fail too_many
    if capacity <= codes or not config.fits(priority, capacity) { fail too_many }

    larger = log.with_min_free(u16(min_free(priority, capacity)))
    Area.load(larger, codes, capacity, hold_ticks) catch _ { fail too_many }
  }
}

// Returns how many different codes the active sector has.
fn count_codes(log: Log) -> Size {
  var codes = Set<u32>()
  for slot in 1..log.end() {
    if decode(log.read(u16(slot))) is some(:record(record)) { codes.add(record.code) }
  }

  codes.size
}

// The area has just what's saved, and is laid out as the settings say.
pub spec fn is_loaded(area: Area, config: Config, priority: Priority) -> Bool {
  area.is_sound()
    and area.table.waiting == 0
    and area.table.codes == config.priorities.get(priority).codes
    and config.fits(priority, area.table.capacity)
    and area.log.layout == layout(config, priority)
    and area.log.slots == config.sector_size / slot_size
    and area.log.min_free == min_free(priority, area.table.capacity)
    and area.log.is_idle()
}

// Returns the last note of the last run's plan, if one reached the flash.
pub fn last_note(log: Log) -> PlanNote? {
  claim result is none or log.is_sealed()

  // A short second note's writes, and the slot after it.
  var short: (u32, u16)? = none
  for slot in reverse 1..log.end() {
    match decode(log.read(u16(slot))) {
      some(:short_second_note(writes)) => short = (writes, u16(slot + 1))
      some(:plan_note(note)) => {
        some((writes, next)) = short else return note
        next_slots = Counts { ..note.next_slots, critical: next }
        return PlanNote { ..note, stage: :second_note(writes), next_slots }
      }
      some(:started) => return none
      else => {}
    }
  }

  none
}

pub fn last_shutdown(areas: ByPriority<Area>, note: PlanNote?) -> Shutdown {
  claim (result == :first_start) == not areas.critical.log.is_sealed()

  if is_first_start(areas) { return :first_start }
  some(last) = note else return :no_plan

  var progress = Progress { waiting: last.waiting, planned: last.planned, saved: no_counts }
  match last.stage {
    :first_note => {
      for priority in Priority.all {
        log = areas.get(priority).log
        progress.saved.get(priority) = records_from(log, last.next_slots.get(priority)).count
      }

      :cut_short(progress)
    }
    :second_note(writes) => follow_lesser(areas, last, writes)
    :old_last_note(saved) => :finished(Progress { ..progress, saved })
  }
}

// The plan finished if its last write at each lesser priority is whole, and left it no more to try
// there. In that case no later slot has been disturbed.
fn follow_lesser(areas: ByPriority<Area>, note: PlanNote, writes: u32) -> Shutdown {
  claim result != :first_start

  var progress = Progress { waiting: note.waiting, planned: note.planned, saved: note.planned }
  var writes_left = Int(writes), is_finished = true
  for priority in [Priority.warning, :info] {
    log = areas.get(priority).log
    first = note.next_slots.get(priority)
    found = records_from(log, first)
    progress.saved.get(priority) = found.count

    // Each slot took a write, whether or not it was saved.
    writes_left -= Int(found.end) - first
    has_records_left = found.count < note.planned.get(priority)
    if has_records_left and writes_left > 0 and found.end < log.slots { is_finished = false }
  }

  if is_finished { :finished(progress) } else { :cut_short(progress) }
}

// A number of whole records, and the slot after the last of them.
data Found { count: u16, end: u16 }

fn records_from(log: Log, first: u16) -> Found {
  var count: u16 = 0, end = first
  for slot in first..log.end() {
    if decode(log.read(u16(slot))) is some(:record(_)) { (count, end) = (count + 1, u16(slot + 1)) }
  }

  Found { count, end }
}

// A write or an erase that was cut short can leave cells that read as erased but aren't fit to be
// written. So a log carries on where it was only if the last plan was done with it, and otherwise
// has no erased space until it moves. Nothing can be reported yet, so lesser ones wait for a flush.
pub fn prepare(edit areas: ByPriority<Area>, note: PlanNote?, is_finished: Bool) {
  proved require note is none or areas.critical.log.is_sealed()
  proved require are_sound(areas) and areas.critical.log.is_idle()
  claim are_sound(areas)
  claim if old areas.critical.table.waiting == 0 { areas.critical.table.waiting == 0 }
  claim if lesser.is_at_rest(old areas.warning) { lesser.is_at_rest(areas.warning) }
  claim if lesser.is_at_rest(old areas.info) { lesser.is_at_rest(areas.info) }
  claim is_unused(old areas) or stays_in(old areas.critical.log.layout)

  was_unused = is_unused(areas)
  if note is some(last) and last.stage != :first_note {
    is_note_retired = resume_critical(edit areas.critical, last)
    if is_note_retired and is_finished {
      resume_lesser(edit areas.warning, last.next_slots.warning)
      resume_lesser(edit areas.info, last.next_slots.info)
    }
  }

  // A move retires the notes too, which refer to slots in the other logs.
  if space.needs_move(areas.critical) { _ = areas.critical.move_now() }

  // If any sector was in use, even at a first start, these are left to a flush.
  if was_unused {
    _ = areas.warning.move_now()
    _ = areas.info.move_now()
  }
}

// Records that a new run has started, so that nothing will take this note to be its last word.
// Returns false, and leaves the log without erased space, if that can't be done.
fn resume_critical(edit area: Area, note: PlanNote) -> Bool {
  proved require area.log.is_sealed() and area.is_sound() and area.log.is_idle()
  claim area.is_sound()
  claim stays_in(old area.log.layout)

  edit log = area.log
  end = log.end()
  if end != note.next_slots.critical or end == log.slots { return false }

  // A failed write may leave no trace, so giving up would leave the note standing while a move made
  // it untrue. An earlier startup may have had to, which is why the spare is looked at too.
  log.resume_at(end)
  while log.free > 0 {
    if log.append(:started) {
      if note.is_spare_erased { log.trust_spare_if_blank() }
      return true
    }
  }

  false
}

// The note's slot is the later one if the log had no erased space, or writes left no trace.
fn resume_lesser(edit area: Area, noted_slot: u16) {
  proved require area.is_sound()
  claim area.is_sound()

  edit log = area.log
  if log.is_sealed() and noted_slot <= log.slots { log.resume_at(max(noted_slot, log.end())) }
}
