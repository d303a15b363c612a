// How the erased slots of the critical records' sector are shared out.
//
// Each waiting record has a slot kept for the plan to write it in. What can be done depends on how
// many more are erased. A sector that has enough for one of these lines has enough for those above:
//
//     0 more                  the plan has a slot for each record     not `is_stranded`
//     1                       a write can fail and take none of those `has_slot_to_spare`
//     `note_slots`            the notes have their slots too          `has_its_slots`
//     and `slots_to_accept`   another record can be accepted          `has_erased_space`
//     and `capacity + 1`      a move needn't begin yet                not `needs_move`

import ./area { Area }
import ./budget { plan_notes }
import ./table { Capacity }

// The plan's notes need a slot each, and so does the next startup's.
pub const note_slots = plan_notes + 1

// A report takes one slot, and has to leave one for the writes that drain the backlog.
pub const slots_to_accept = 2

// A plan's failed writes took the backlog's own slots, and the run carried on with no move.
pub fn is_stranded(area: Area) -> Bool { area.log.free < area.table.waiting }

// Whether a write that fails would still leave each waiting record its slot. It may take a note's,
// since a backlog that's never written would hold up the erase for good.
pub fn has_slot_to_spare(area: Area) -> Bool { area.log.free > area.table.waiting }

// The erased slots that it takes to accept another record while this many are waiting.
pub fn to_accept(waiting: u16) -> Int { Int(waiting) + note_slots + slots_to_accept }

// Whether there's erased space for a record that isn't already waiting.
pub fn has_erased_space(area: Area) -> Bool { area.log.free >= to_accept(area.table.waiting) }

// With this many erased slots, every code can come to be waiting, since the last of them is
// accepted while all but itself are.
pub fn for_every_code(area: Area) -> Int { to_accept(waiting: area.table.capacity - 1) }

// A move takes a tick for each record and one for the seal. It begins once there are only this many
// erased slots, which is still enough to accept a report in each of those ticks.
fn to_last_a_move(waiting: u16, capacity: Capacity) -> Int { to_accept(waiting) + capacity }

pub fn needs_move(area: Area) -> Bool {
  area.log.free <= to_last_a_move(area.table.waiting, area.table.capacity)
}

// With this many erased slots, even a full backlog doesn't call for a move.
pub fn min_free(capacity: Capacity) -> Int { to_last_a_move(waiting: capacity, capacity) + 1 }

// A sector holds its seal, a copy of each record, those that changed in the move, and `min_free`.
pub fn slots_needed(capacity: Capacity) -> Int {
  changed = Int(capacity) + slots_to_accept
  1 + Int(capacity) + changed + min_free(capacity)
}

// The rest is for claims, which count the slots for themselves.

// The backlog has its slots, and so do the notes, less one for each write that has failed.
pub spec fn has_its_slots(area: Area) -> Bool {
  for_notes = max(note_slots - area.log.wasted.slots, 0)
  area.table.waiting == 0 or area.log.free >= area.table.waiting + for_notes
}

// Whatever slots it had for the backlog and the notes, it still has.
pub spec fn keeps_its_slots(before: Area, after: Area) -> Bool {
  (has_its_slots(after) or not has_its_slots(before))
    and (is_stranded(before) or not is_stranded(after))
}

// The backlog has been saved, unless failed writes have left no slot to spare.
pub spec fn is_drained(area: Area) -> Bool {
  area.table.waiting == 0 or area.log.free <= area.table.waiting
}

pub proof fn each_line_includes_those_above(area: Area) {
  claim if has_slot_to_spare(area) { not is_stranded(area) }
  claim if has_erased_space(area) { has_slot_to_spare(area) and has_its_slots(area) }
  claim if not needs_move(area) { has_erased_space(area) }
  claim if area.log.free >= min_free(area.table.capacity) { not needs_move(area) }
}
