// Carries on from the emergency plan, when the supply has come back and nothing lost its power.
//
// Unlike a startup, it knows which slots have been written, so each log goes on where it was.

import ./area { Area }
import ./critical
import ./record { ByPriority }

// `has_notes` is whether the plan wrote to the critical log, in which case it paused any erase.
pub fn carry_on(edit areas: ByPriority<Area>, has_notes: Bool) {
  // A startup can't carry on from notes that have no slot after them.
  are_notes_live = has_notes
    and critical.has_slot_to_spare(areas.critical)
    and not retire_notes(edit areas.critical)

  // The notes took slots, and a move may have been given up, so ticks might not make space in time.
  has_moved = critical.needs_move(areas.critical) and save_and_move(edit areas.critical)

  // The failed writes may have left no trace. Then a startup would go on in the lesser logs from
  // where the notes say, and couldn't see a write that had been torn there since.
  if are_notes_live and not has_moved {
    areas.warning.log.give_up_space()
    areas.info.log.give_up_space()
  }
}

// A later startup would take the plan's notes to be this run's last word. So this writes what a
// startup does, and returns false if that fails in every slot that the backlog can spare.
fn retire_notes(edit area: Area) -> Bool {
  while critical.has_slot_to_spare(area) {
    if area.log.append(:started) { return true }
  }

  false
}

// The budget has no time for a move, so any record that the plan failed to save goes first.
fn save_and_move(edit area: Area) -> Bool {
  critical.drain(edit area)
  area.move_now()
}
