// Carries on from the emergency plan, when the supply has come back and nothing lost its power.
//
// Unlike a startup, it knows which slots have been written, so each log goes on where it was.

import ../flash { Flash }
import ./area { Area, are_sound }
import ./budget { Budget }
import ./critical
import ./log { Log, stays_in }
import ./record { ByPriority }
import ./space

// `has_notes` is whether the plan wrote to the critical log, in which case it paused any erase.
pub fn carry_on(edit areas: ByPriority<Area>, budget: ProofOnly<Budget>, has_notes: Bool) {
  proved require critical.is_covered(areas.critical, budget) and are_sound(areas)
  proved require areas.critical.log.spare is not :filling(_)
  proved require areas.critical.table.waiting == 0 or areas.critical.log.wasted.slots >= 2
  claim critical.is_covered(areas.critical, budget) and are_sound(areas)
  claim areas.critical.table.all() == (old areas).critical.table.all()
  claim identical(areas.critical.table, old areas.critical.table) or Area.move_now called
  claim stays_in(old areas.critical.log.layout)

  // Unless a move fails, there's space for a critical report, and the lesser logs keep theirs.
  claim Area.move_now returned false
    or (space.has_erased_space(areas.critical)
      and identical(areas.warning, old areas.warning)
      and identical(areas.info, old areas.info))

  claim Area.move_now called
    or Log.append returned false
    or (Flash.write.calls.size == Int(has_notes) and Flash.start_erase never called)

  // A startup can't carry on from notes that have no slot after them.
  are_notes_live =
    has_notes and space.has_slot_to_spare(areas.critical) and not retire_notes(edit areas.critical)

  // The notes took slots, and a move may have been given up, so ticks might not make space in time.
  has_moved = space.needs_move(areas.critical) and save_and_move(edit areas.critical)

  // The failed writes may have left no trace. Then a startup would go on in the lesser logs from
  // where the notes say, and couldn't see a write that had been torn there since.
  if are_notes_live and not has_moved {
    areas.warning.log.give_up_space()
    areas.info.log.give_up_space()
  }
}

// A later startup would take the plan's notes to be this run's last word. So this writes what a
// startup does, and returns false if that fails in every slot that the backlog can spare.
fn retire_notes(edit area: Area) -> Bool {
  claim identical(area.log.saved, old area.log.saved)
  claim area.log.wasted.slots >= old area.log.wasted.slots
  claim result or not space.has_slot_to_spare(area)
  claim stays_in(old area.log.layout)
  claim Log.append returned false
    or Flash.write.calls.size == Int(space.has_slot_to_spare(old area))

  while space.has_slot_to_spare(area) {
    invariant Log.append returned false
      or (Flash.write.calls.size == 0 and area.log.free == old area.log.free)

    if area.log.append(:started) { return true }
  }

  false
}

// The budget has no time for a move, so any record that the plan failed to save goes first.
fn save_and_move(edit area: Area) -> Bool {
  proved require area.is_sound() and area.log.spare is not :filling(_)
  claim area.is_sound() and area.log.is_idle()
  claim area.table.all() == (old area).table.all() and area.table.waiting <= old area.table.waiting
  claim if result {
    area.table.waiting == 0 and area.log.free >= area.log.min_free
  } else {
    area.log.wasted.slots >= old area.log.wasted.slots and Area.move_now returned false
  }

  claim Area.move_now called and stays_in(old area.log.layout)

  critical.drain(edit area)
  area.move_now()
}
