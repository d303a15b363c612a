// Carries on from the emergency plan, when the supply has come back and nothing lost its power.
//
// Unlike a startup, it knows which slots have been written, so each log goes on where it was.

import ./area { Area }
import ./critical
import ./record { ByPriority }

// `has_notes` is whether the plan wrote to the critical log, in which case it paused any erase.
pub fn carry_on(edit areas: ByPriority<Area>, has_notes: Bool) {
  if has_notes { retire_notes(edit areas.critical) }

  // The notes took slots, and a move may have been given up, so ticks might not make space in time.
  if critical.needs_move(areas.critical) { _ = areas.critical.move_now() }
}

// A later startup would take the plan's notes to be this run's last word, and trust the slots after
// them. So this writes what a startup does.
fn retire_notes(edit area: Area) {
  while critical.has_slot_to_spare(area) {
    if area.log.append(:started) { return }
  }
}
