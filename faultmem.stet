// A fault memory that delays flash writes to save wear, while always keeping its backlog of
// critical records small enough to save on a dying capacitor.
//
// Open it at startup, `report` each fault, and call `tick` at the end of each of the controller's
// cycles. When the supply fails, call `power_failing`, and if it comes back, `carry_on`.
//
// Every call uses the nearest provider of `flash.Flash`, which has to be the same chip each time.

pub module

// A panic would stop the controller with its backlog unsaved.
must only panic explicitly

import ./flash { Flash }
import ./internal/area { Area, are_apart, are_sound, largest_capacity }
import ./internal/budget { write_times, writes_in_a_call }
import ./internal/config { reserves_fit, retention_for }
import ./internal/contents { holds_just }
import ./internal/critical
import ./internal/dip
import ./internal/draft { Draft }
import ./internal/emergency { are_rest_of, is_erasing, keeps_to_time }
import ./internal/lesser
import ./internal/log { Log, stays_in }
import ./internal/record { with_report, without_code }
import ./internal/retention { Retention }
import ./internal/space
import ./internal/startup
import ./internal/table

// The settings
pub type Config = config.Config
pub type Allotment = config.Allotment
pub type Capacity = table.Capacity
pub type SectorCount = config.SectorCount
pub type AgeLimit = retention.AgeLimit
pub type Budget = budget.Budget
pub type WriteTime = budget.WriteTime

// The records
pub type Priority = record.Priority
pub type ByPriority<T: Owned> = record.ByPriority<T>
pub type Record = record.Record
pub type Snapshot = record.Snapshot

// The emergency plan
pub type Counts = record.Counts
pub type Plan = emergency.Plan
pub type Progress = emergency.Progress
pub type Shutdown = startup.Shutdown

// The failures
pub type OpenError = config.OpenError
pub type SizeNeeded = config.SizeNeeded
pub type Refusal = critical.Refusal

pub data WornOut {}

WornOut is Shown {
  fn text(self) -> Text { "the flash has failed too many writes or erases" }
}

// It's unique because two copies would write the same slots.
pub unique type FaultMemory {
  pub readonly last_shutdown: Shutdown,
  budget: Budget,
  retention: ByPriority<Retention>,
  areas: ByPriority<Area>,
  // The priorities take turns with it.
  draft: Draft,
  ticks: Size = 0,
}
  // The capacitor can save the critical backlog. Only a plan's failed writes can take its slots.
  claim critical.is_covered(@areas.critical, @budget)
  claim every pub method except [power_failing] {
    space.keeps_its_slots(old @areas.critical, @areas.critical)
  }
  // Each record is either waiting or on the flash as it stands.
  claim are_sound(@areas)
  claim are_apart(@areas)
  claim lesser.is_at_rest(@areas.warning) and lesser.is_at_rest(@areas.info)
  claim lesser.has_enough_slots(@areas.warning) and lesser.has_enough_slots(@areas.info)
  claim @draft.capacity == largest_capacity(@areas)

spec fn has_same_records(a: FaultMemory, b: FaultMemory) -> Bool {
  every priority: Priority { a.records(priority) == b.records(priority) }
}

spec fn is_same_run(a: FaultMemory, b: FaultMemory) -> Bool {
  a.last_shutdown == b.last_shutdown
    and a.budget == b.budget
    and a.retention == b.retention
    and a.ticks == b.ticks
    and every priority: Priority {
      a.areas.get(priority).hold_ticks == b.areas.get(priority).hold_ticks
        and a.areas.get(priority).table.codes == b.areas.get(priority).table.codes
        and a.areas.get(priority).table.capacity == b.areas.get(priority).table.capacity
    }
}

spec fn is_saved_or_stuck(area: Area) -> Bool {
  area.table.waiting == 0
    or any Area.move_now(moved) returned false { moved.log.layout == area.log.layout }
}

// These are for proved.stet, which can't see the fields.
internal spec fn FaultMemory.stated_budget(self) -> Budget { @budget }
internal spec fn FaultMemory.is_in_erase(self) -> Bool { is_erasing(@areas) }

// The sector that's in use has this priority's records as they stand, and no others.
spec fn FaultMemory.is_all_saved(self, priority: Priority) -> Bool {
  holds_just(@areas.get(priority).log.saved, @records(priority))
}

// What this priority's records have to be once a drive has ended.
spec fn FaultMemory.after_drive(self, priority: Priority) -> [Record] {
  @retention.get(priority).after_drive(@records(priority), @areas.get(priority).table.codes)
}

// Reads the saved records, and gets erased space ready for critical ones, which may mean waiting
// for erases. Check `needs_flush` afterward. If it fails, the flash hasn't been changed.
pub fn FaultMemory.open(settings: Config) -> FaultMemory fails OpenError uses flash.Flash {
  claim if succeeds {
    result.budget == settings.budget and result.areas.critical.table.waiting == 0
  }

  claim if succeeds {
    reserves_fit(settings) and every priority: Priority {
      result.retention.get(priority) == retention_for(settings.priorities.get(priority))
        and result.areas.get(priority).table.codes == settings.priorities.get(priority).codes
    }
  }

  claim if fails { Flash.write never called and Flash.start_erase never called }

  // Only a first start writes or erases anything but the critical records' sectors.
  spec critical_sectors = settings.priorities.critical.sectors
  claim if succeeds and result.last_shutdown != :first_start {
    (every Flash.start_erase(sector) returned _ { sector < critical_sectors })
      and every Flash.write(address, _) returned _ {
        address < critical_sectors * settings.sector_size
      }
  }

  var areas = startup.load(settings)
  note = startup.last_note(areas.critical.log)
  last_shutdown = startup.last_shutdown(areas, note)
  startup.prepare(edit areas, note, is_finished: last_shutdown is :finished(_))
  FaultMemory {
    last_shutdown,
    budget: settings.budget,
    retention: ByPriority {
      critical: retention_for(settings.priorities.critical),
      warning: retention_for(settings.priorities.warning),
      info: retention_for(settings.priorities.info),
    },
    areas,
    draft: Draft(largest_capacity(areas)),
  }
}

// Returns the records of one priority, saved or not, in the order that they were first reported.
pub fn FaultMemory.records(self, priority: Priority) -> [Record] {
  @areas.get(priority).table.all()
}

// Counts one occurrence of a fault, unless it's refused.
//
// It usually only changes memory. But if a critical record doesn't fit the budget, it first saves
// one or two, which takes at most `erase_wait_us` and the time of two writes.
pub fn FaultMemory.report(
  edit self,
  priority: Priority,
  code: u32,
  snapshot: Snapshot = [0; record.snapshot_size],
) fails Refusal uses flash.Flash {
  // An accepted report adds one to its own count, a refused one adds nothing, and no other record
  // changes.
  spec before = (old self).records(priority)
  claim @records(priority) == if succeeds { with_report(before, code, snapshot) } else { before }
  claim every other: Priority {
    other == priority or @records(other) == (old self).records(other)
  }

  // A lesser report is refused only for a full table. `critical.report` says when the others are.
  spec has_place = before.size < old @areas.get(priority).table.codes
  claim if priority != :critical {
    succeeds == (has_place or before.any(known => known.code == code))
  }

  claim if priority == :critical and fails { critical.report failed _ }

  // At any priority, a new code needs a free place.
  claim if succeeds { has_place or before.any(known => known.code == code) }

  // The caller could have known before a fault was lost this way.
  claim if fails :no_erased_space { (old self).needs_flush() }

  claim write_times() <= writes_in_a_call and Flash.pause_erase.calls.size <= 1
  claim if Flash.pause_erase called { is_erasing(@areas) and @areas.critical.log.is_paused() }
  claim Flash.start_erase never called or Flash.pause_erase never called
  claim critical.stays_given_up(old @areas.critical, @areas.critical)
  claim if priority != :critical {
    identical(@areas.critical, old @areas.critical)
      and Flash.write never called
      and Flash.start_erase never called
      and Flash.pause_erase never called
      and Flash.poll_erase never called
  }

  if priority == :critical {
    critical.report(edit @areas.critical, @budget, code, snapshot, @ticks)
  } else if not lesser.report(edit @areas.get(priority), code, snapshot, @ticks) {
    fail :table_full
  }
}

// Does the background work: writing records that have been held long enough, and making erased
// space for critical ones. It takes at most two writes' time, and never waits for an erase.
pub fn FaultMemory.tick(edit self) uses flash.Flash {
  claim has_same_records(self, old self)
  claim write_times() <= writes_in_a_call and Flash.pause_erase never called
  claim critical.stays_given_up(old @areas.critical, @areas.critical)

  // No lesser record is written while a critical one is waiting.
  claim if @areas.critical.table.waiting > 0 {
    identical(@areas.warning, old @areas.warning) and identical(@areas.info, old @areas.info)
  }

  @count_tick()
  critical.tick(edit @areas.critical, @budget, @ticks)
  if @areas.critical.table.waiting > 0 or is_erasing(@areas) { return }
  _ = lesser.tick(edit @areas.warning, @ticks) or lesser.tick(edit @areas.info, @ticks)
}

// At a tick in each microsecond, this would overflow after 2,000 years without a startup.
fn FaultMemory.count_tick(edit self) { @ticks += 1 }

// Saves every waiting record now, most urgent first, makes erased space, and erases a spare
// critical sector. If worn flash prevents that, it saves all that it can, and fails. It waits for
// erases, so call it when no fault needs reporting quickly, such as at a standstill.
pub fn FaultMemory.flush(edit self) fails WornOut uses flash.Flash {
  claim has_same_records(self, old self)
  claim if succeeds {
    not @needs_flush() and every priority: Priority { @areas.get(priority).table.waiting == 0 }
  }

  // The lamp stays off only if the critical records have an erased sector to move to.
  claim if succeeds { @areas.critical.log.spare == :erased }

  // Even if it fails, a lesser record is left waiting only if its own sectors are worn out.
  claim is_saved_or_stuck(@areas.warning) and is_saved_or_stuck(@areas.info)

  // The budget has no time for what follows, so the critical backlog has to be saved first.
  claim before lesser.flush(_) { critical.flush returned _ }

  critical.flush(edit @areas.critical, @budget)
  are_warnings_saved = lesser.flush(edit @areas.warning)
  is_info_saved = lesser.flush(edit @areas.info)
  if @needs_flush() or not (are_warnings_saved and is_info_saved) { fail WornOut {} }
}

// Does all that `flush` does. At each priority it also forgets the records that the age limit or
// the reserve says to, and adds one to the others' ages. Returns how many it forgot.
//
// If the power dies, a priority has had all of that or none. If worn flash prevents it at one, the
// others go on, and it fails, so calling it again ends another drive. It waits for erases.
pub fn FaultMemory.end_drive(edit self) -> Counts fails WornOut uses flash.Flash {
  // Each priority has had all three steps, in memory and on the flash. Or else it has had none,
  // because a move of its own sectors failed, and the call fails.
  claim every priority: Priority {
    (@records(priority) == (old self).after_drive(priority) and @is_all_saved(priority))
      or (fails and @areas.get(priority).is_stuck_as((old self).areas.get(priority)))
  }

  claim if succeeds {
    not @needs_flush() and every priority: Priority {
      @areas.get(priority).table.waiting == 0
        and result.get(priority) == (old self).records(priority).size - @records(priority).size
    }
  }

  claim if succeeds { @areas.critical.log.spare == :erased }

  // The critical records are finished with first, so that lesser ones can't hold them up.
  claim before lesser.end_drive(_, _, _) { critical.end_drive returned _ }

  at_critical = critical.end_drive(edit @areas.critical, @budget, @retention.critical, edit @draft)
  at_warning = lesser.end_drive(edit @areas.warning, @retention.warning, edit @draft)
  at_info = lesser.end_drive(edit @areas.info, @retention.info, edit @draft)
  Counts {
    critical: at_critical else fail WornOut {},
    warning: at_warning else fail WornOut {},
    info: at_info else fail WornOut {},
  }
}

// Whether a new critical code would be refused for lack of erased space, or no spare critical
// sector would erase. It's also true if the lesser records' space is down to what the plan needs,
// or less. Ticks then don't save those, and the plan only saves the ones that it has slots for.
pub fn FaultMemory.needs_flush(self) -> Bool {
  claim if @areas.critical.log.spare == :given_up { result }

  critical.needs_flush(@areas.critical)
    or not lesser.has_erased_space(@areas.warning)
    or not lesser.has_erased_space(@areas.info)
}

// Forgets one priority's records, as a workshop does after a repair. If it fails or the power dies,
// either all of them are kept or none is. Like `flush`, it waits for erases.
pub fn FaultMemory.clear(edit self, priority: Priority) fails WornOut uses flash.Flash {
  claim @records(priority) == if succeeds { [] } else { (old self).records(priority) }
  claim every other: Priority {
    other == priority or @records(other) == (old self).records(other)
  }

  // Another priority's worn flash doesn't stop it.
  claim succeeds
    or any Log.move_now(log, _, _) returned false { log.layout == @areas.get(priority).log.layout }
  claim before Area.keep_only(_, _) { critical.flush returned _ }

  critical.flush(edit @areas.critical, @budget)
  if not @areas.get(priority).keep_only([]) { fail WornOut {} }
}

// Forgets one code, and returns whether it was there. If it fails the record is kept, and if the
// power dies it's either whole or gone. Like `flush`, it waits for erases.
pub fn FaultMemory.clear_code(edit self, priority: Priority, code: u32) -> Bool fails WornOut
    uses flash.Flash {
  spec before = (old self).records(priority)
  spec was_there = before.any(known => known.code == code)
  claim @records(priority) == if succeeds { without_code(before, code) } else { before }
  claim every other: Priority {
    other == priority or @records(other) == (old self).records(other)
  }

  // What's left is on the flash, so this code isn't.
  claim if succeeds {
    result == was_there and (not result or @is_all_saved(priority))
  }

  // If it wasn't there, the flash isn't touched.
  claim if not was_there { succeeds and identical(@areas, old @areas) }
  claim never uses Flash except [critical.flush, Area.forget]
  claim before critical.flush(_, _) { was_there }

  // Another priority's worn flash doesn't stop it.
  claim succeeds
    or any Log.move_now(log, _, _) returned false { log.layout == @areas.get(priority).log.layout }
  claim before Area.forget(_, _, _) { critical.flush returned _ }

  place = @areas.get(priority).table.find(code) else return false
  critical.flush(edit @areas.critical, @budget)
  if not @areas.get(priority).forget(place, edit @draft) { fail WornOut {} }
  true
}

// Returns what `power_failing` would write if it were called now.
pub fn FaultMemory.plan(self) -> Plan {
  claim result.planned.critical == result.waiting.critical or space.is_stranded(@areas.critical)

  emergency.plan(@areas, @budget)
}

// Carries out the plan. Call it when the supply's warning comes, as soon as any call that's under
// way has returned. If the controller is still running afterward, `carry_on` from the result.
pub fn FaultMemory.power_failing(take self) -> Halted uses flash.Flash {
  claim result.progress.planned.critical
    == min(old @areas.critical.table.waiting, old @areas.critical.log.free)
  claim if every Log.append returned is_saved { is_saved } {
    result.progress.saved == result.progress.planned
  }

  // It keeps to the budget, and waits only for an erase that no report has paused.
  claim keeps_to_time(old @areas, old @budget, result.progress.planned)

  // All that changes is that the records which it saved have stopped waiting.
  claim are_rest_of(result.memory.areas, old @areas, result.progress.saved)
  claim is_same_run(result.memory, old self)

  // The plan leaves a move's copies behind, so that move can't be finished.
  @areas.critical.log.abandon_move()
  free = @areas.critical.log.free
  progress = emergency.run(edit @areas, @budget)
  has_notes = @areas.critical.log.free != free
  Halted { progress, has_notes, memory: self }
}

// A memory whose plan has been carried out. Nothing may be written after the plan's notes until
// they've been retired, so it has no other call. Drop it to `open` the memory again instead.
pub unique type Halted { pub readonly progress: Progress, has_notes: Bool, memory: FaultMemory }
  claim @memory.areas.critical.log.spare is not :filling(_)
  claim @memory.areas.critical.table.waiting == 0 or @memory.areas.critical.log.wasted.slots >= 2

// Returns the memory with every record as it was, and those that the plan didn't save still
// waiting. Call it once the warning has gone and the capacitor is full, if the chip kept its power.
//
// It usually makes one write. But if the critical records' sector is filling, it moves them as a
// startup would, which may mean waiting for an erase. Check `needs_flush` afterward.
pub fn Halted.carry_on(take self) -> FaultMemory uses flash.Flash {
  claim has_same_records(result, old @memory) and is_same_run(result, old @memory)

  // What was waiting still is, and since the same tick, unless it's critical and has to be moved.
  spec before = old @memory.areas
  claim identical(result.areas.critical.table, before.critical.table) or Area.move_now called
  claim identical(result.areas.warning.table, before.warning.table)
    and identical(result.areas.info.table, before.info.table)

  claim space.has_erased_space(result.areas.critical) or Area.move_now returned false
  claim stays_in(before.critical.log.layout)

  var memory = take @memory
  dip.carry_on(edit memory.areas, proof_only(memory.budget), @has_notes)
  memory
}
