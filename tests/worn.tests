// What the caller is told when the critical records run out of flash, and what still works.

import faultmem { FaultMemory, WornOut }
import faultmem/flash { Flash, slot_size }
import faultmem/simulated { Rig, SimulatedFlash }
import ./controller {
  after_a_saved_round, chip, counts, has_whole_rounds, listed, repeats, restart, round, run_plan,
}

with Flash, Rig = SimulatedFlash.new(chip)

test "with no critical sector to move to, a flush says so, and lesser records go on working" {
  Rig.wear_out_sector(1)
  _ = after_a_saved_round(is_spare_worn: true)
  var memory = restart()
  expect has_whole_rounds(memory, critical: 1, lesser: 1) and memory.needs_flush()

  memory.report(:warning, 1)
  expect memory.flush() fails WornOut {}
  expect memory.needs_flush()
  expect memory.report(:critical, 2) fails :no_erased_space
  expect memory.clear(:info) succeeds

  next = restart()
  expect repeats(next, :warning) == [2] + List.filled(31, 1)
  expect repeats(next, :critical) == [1] and repeats(next, :info) == []
}

// The critical sector has a seal and one record. Its last slot is kept for the waiting record.
fn with_one_good_slot_left() -> FaultMemory {
  var memory = after_a_saved_round()
  for slot in 2..chip.sector_size / slot_size - 1 { Rig.wear_out_slot(slot * slot_size) }
  round(edit memory)
  memory
}

test "a flush whose critical writes all fail moves the backlog to another sector" {
  var memory = with_one_good_slot_left()
  expect memory.flush() succeeds
  expect not memory.needs_flush()
  expect has_whole_rounds(restart(), critical: 2, lesser: 2)
}

test "if that fails too, it saves the lesser records, and leaves the backlog its slots" {
  var memory = with_one_good_slot_left()
  Rig.wear_out_slot(chip.sector_size)  // The other sector's seal
  expect memory.flush() fails WornOut {}
  expect memory.needs_flush() and memory.plan().waiting == counts(1, 0, 0)
  expect memory.clear(:info) succeeds

  run_plan(memory)
  next = restart()
  expect repeats(next, :critical) == [2] and repeats(next, :warning) == List.filled(32, 2)
  expect repeats(next, :info) == []
}

test "an end and the clearing of a code leave a backlog its slots too" {
  var memory = after_a_saved_round(lesser_codes: 2)
  for slot in 2..chip.sector_size / slot_size - 8 { Rig.wear_out_slot(slot * slot_size) }
  Rig.wear_out_slot(chip.sector_size)  // The other sector's seal
  for code in 1..=8 { memory.report(:critical, u32(code)) }

  expect memory.end_drive() fails WornOut {}
  expect memory.clear_code(:critical, 8) fails WornOut {}
  expect memory.clear_code(:warning, 1)
  expect memory.plan().waiting == counts(8, 0, 0)

  run_plan(memory)
  next = restart()
  expect listed(next, :critical) == "1:2/0 2:1/0 3:1/0 4:1/0 5:1/0 6:1/0 7:1/0 8:1/0"
  expect listed(next, :warning) == "2:1/1"
}
