// Works out what the capacitor has time for.

must not panic

import ../flash { Flash }
import ./record { Counts }

// Worst-case times, in microseconds.
pub data Budget {
  // From the supply's warning until the flash can no longer be written.
  capacitor_us: u32,
  // To encode a slot, write it and read it back. Starting or polling an erase may take as long.
  write_us: WriteTime,
  // For `Flash.pause_erase`. That's a whole erase, on a chip that can't suspend one.
  erase_wait_us: u32,
}

pub type WriteTime = u32 where it > 0

// The warning may come just after a call of `report` or `tick` has begun, which takes the time of
// at most this many writes before the plan can start.
pub const writes_in_a_call = 2

// The operations so far that may each have taken `write_us`.
pub spec fn write_times() -> Int {
  Flash.write.calls.size + Flash.start_erase.calls.size + Flash.poll_erase.calls.size
}

// The plan writes a note before its critical records and one after them, for the next startup.
pub const plan_notes = 2

// How long it can take from the warning to the end of a plan with this many records.
pub spec fn Budget.time_to_save(self, records: Int, is_erasing: Bool) -> Int {
  (if is_erasing { Int(@erase_wait_us) } else { 0 })
    + (writes_in_a_call + plan_notes + records) * Int(@write_us)
}

pub spec fn Budget.covers(self, records: Int, is_erasing: Bool) -> Bool {
  records == 0 or @time_to_save(records, is_erasing) <= @capacitor_us
}

// Returns how many writes the plan has time for, including its notes.
pub fn Budget.writes(self, is_erasing: Bool) -> u32 {
  claim result == 0 or @time_to_save(result - plan_notes, is_erasing) <= @capacitor_us
  claim @time_to_save(result + 1 - plan_notes, is_erasing) > @capacitor_us

  wait_us = if is_erasing { Int(@erase_wait_us) } else { 0 }
  u32(max((Int(@capacitor_us) - wait_us) / Int(@write_us) - writes_in_a_call, 0))
}

// Returns the most records that the plan has time for.
pub fn Budget.records(self, is_erasing: Bool) -> Size {
  claim @covers(result, is_erasing) and not @covers(result + 1, is_erasing)

  max(Int(@writes(is_erasing)) - plan_notes, 0)
}

// Returns how many of the waiting records to write at each priority, with time for `limit` in all.
pub fn share_out(limit: Size, waiting: Counts) -> Counts {
  claim result.critical == min(Int(waiting.critical), limit)
  claim result.warning <= waiting.warning and result.info <= waiting.info

  // No time is wasted, and none goes to a record while a more urgent one is left out.
  claim total(result) == min(total(waiting), limit)
  claim if result.warning > 0 { result.critical == waiting.critical }
  claim if result.info > 0 {
    result.critical == waiting.critical and result.warning == waiting.warning
  }

  critical = min(Int(waiting.critical), limit)
  warning = min(Int(waiting.warning), limit - critical)
  info = min(Int(waiting.info), limit - critical - warning)
  Counts { critical: u16(critical), warning: u16(warning), info: u16(info) }
}

pub spec fn total(counts: Counts) -> Int { counts.critical + counts.warning + counts.info }
