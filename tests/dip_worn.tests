// Carrying on from a plan on flash that fails.

import faultmem { FaultMemory, Plan, WornOut }
import faultmem/flash { Flash, SlotBytes, slot_size }
import faultmem/simulated { Rig, SimulatedFlash }
import ./controller {
  after_a_saved_round, chip, codes_from, counts, dip, listed, repeats, report_all, restart, round,
  run_cycles, run_plan, start,
}

with Flash, Rig = SimulatedFlash.new(chip)

const slots = chip.sector_size / slot_size

// The plan's writes are in slots 1 to 18, and the one that retires its notes comes next.
test "whichever two slots are worn, a dip loses no critical record, and its plan isn't told later" {
  first_worn = each(1..=19)
  var memory = start()
  report_all(edit memory, :critical, codes_from(1, 16))
  for worn in [first_worn, each(first_worn..=20)] { Rig.wear_out_slot(worn * slot_size) }

  halted = memory.power_failing()
  unsaved = 16 - halted.progress.saved.critical
  memory = halted.carry_on()
  expect memory.plan().waiting == counts(unsaved, 0, 0) and not memory.needs_flush()

  memory.flush()
  next = restart()
  expect next.last_shutdown == :no_plan and repeats(next, :critical) == List.filled(16, 1)
}

test "with no sector to move to, dips use up the critical space, and lesser records go on" {
  Rig.wear_out_sector(1)
  var memory = start(is_spare_worn: true)
  memory.report(:critical, 1)
  for _ in 0..50 { memory = dip(memory) }
  expect memory.needs_flush() and listed(memory, :critical) == "1:1/0"
  expect memory.report(:critical, 1) fails :no_erased_space

  memory.report(:warning, 1)
  run_plan(memory)
  next = restart()
  expect listed(next, :critical) == "1:1/0" and listed(next, :warning) == "1:1/0"
}

// Two critical records are waiting, and so is a warning. The plan will only save the first.
fn with_a_backlog_on_worn_slots() -> FaultMemory {
  var memory = after_a_saved_round(lesser_codes: 0)
  for slot in 2..slots - 2 { Rig.wear_out_slot(slot * slot_size) }
  Rig.wear_out_slot((slots - 1) * slot_size)
  Rig.wear_out_slot(chip.sector_size)  // The other sector's seal
  report_all(edit memory, :critical, [1, 2])
  expect memory.flush() fails WornOut {}
  memory.report(:warning, 1)
  memory
}

test "a critical record that's left with no slot is kept, but its repeats are refused" {
  var memory = dip(with_a_backlog_on_worn_slots())
  expect listed(memory, :critical) == "1:2/0 2:1/0" and memory.needs_flush()
  expect memory.plan() == Plan { waiting: counts(1, 1, 0), planned: counts(0, 1, 0) }
  expect memory.report(:critical, 2) fails :no_erased_space

  run_cycles(edit memory, 2000)
  expect memory.flush() fails WornOut {}
  expect memory.end_drive() fails WornOut {}
  memory.report(:warning, 2)
  memory = dip(memory)
  expect listed(memory, :critical) == "1:2/0 2:1/0" and memory.plan().waiting == counts(1, 0, 0)
  expect listed(restart(), :warning) == "1:1/1 2:1/0"
}

// The supply sags again, and no write leaves a trace.
type Sag {}

Sag is Flash {
  forward read, start_erase, pause_erase, poll_erase

  fn write(self, _address: Size, _bytes: SlotBytes) {}
}

test "a backlog that's left with no slots is saved once a move succeeds" {
  var memory = after_a_saved_round(lesser_codes: 0)
  report_all(edit memory, :critical, [1, 2])
  with Flash = Sag {} {
    for _ in 0..10 { memory = dip(memory) }
  }

  expect memory.plan() == Plan { waiting: counts(2, 0, 0), planned: counts(0, 0, 0) }
  memory.flush()
  expect memory.report(:critical, 2) succeeds
  run_plan(memory)
  expect listed(restart(), :critical) == "1:2/0 2:2/0"
}

// Every write of the last plan fails, and it leaves the sector close to full.
test "a record that the plan failed to save is written before a dip's erase" {
  var memory = FaultMemory.open(controller.config)
  for _ in 0..30 { memory = dip(memory) }
  next_slot = Flash.write.calls.last()?.args.address else panic("it has written")
  for slot in 1..=18 { Rig.wear_out_slot(next_slot + slot * slot_size) }
  memory.report(:critical, 1)
  halted = memory.power_failing()
  expect halted.progress.saved.critical == 0

  Rig.lose_supply(1000)
  _ = halted.carry_on()
  expect Rig.is_dead() and listed(restart(), :critical) == "1:1/0"
}

// A later startup finds the first plan's notes and carries on from them. The chip would panic if
// the second plan had torn a lesser write there, and left no trace of it.
test "if the notes can't be retired, the lesser slots that they point to aren't written" {
  with Flash, Rig = SimulatedFlash.new(chip, u64(each(0..20))) {
    halted = after_a_saved_round(lesser_codes: 1).power_failing()
    var memory = with Flash = Sag {} { halted.carry_on() }
    expect memory.needs_flush()
    memory.report(:warning, 2)
    run_plan(memory, capacitor_us: 100)

    memory = restart()
    round(edit memory, lesser_codes: 1)
    run_plan(memory)
    expect listed(restart(), :warning) == "1:2/0"
  }
}
