// What the plan writes when the supply fails.

import faultmem { FaultMemory, Plan }
import faultmem/flash { Flash }
import faultmem/simulated { Rig, SimulatedFlash }
import ./controller { counts, listed, report_all, restart }
import ./small

with Flash, Rig = SimulatedFlash.new(small.chip)

test "the plan saves every critical record, and then as many lesser ones as there's time for" {
  var memory = small.start()
  report_all(edit memory, :info, [0, 1])
  report_all(edit memory, :warning, [0, 1])
  report_all(edit memory, :critical, [0, 1, 2])
  expect memory.plan() == Plan { waiting: counts(3, 2, 2), planned: counts(3, 2, 1) }

  Rig.lose_supply(800)  // Two writes' time has gone on the call that was under way.
  expect memory.power_failing().progress.saved == counts(3, 2, 1) and not Rig.is_dead()

  next = restart(small.config)
  expect next.records(:critical).size == 3 and next.records(:warning).size == 2
  expect listed(next, :info) == "0:1/0"
}

test "the plan allows for an erase that's under way" {
  var memory = FaultMemory.open(small.config)
  memory.report(:warning, 1)
  memory.report(:critical, 2)
  expect memory.plan().planned == counts(1, 1, 0)

  memory.tick()
  expect Rig.is_erasing() and memory.plan().planned == counts(1, 0, 0)
  Rig.lose_supply(800)
  expect memory.power_failing().progress.saved == counts(1, 0, 0) and not Rig.is_dead()
  expect listed(restart(small.config), :critical) == "2:1/0"
}

test "a critical record whose write fails takes a lesser one's time" {
  var memory = small.start()
  report_all(edit memory, :critical, [0, 1])
  report_all(edit memory, :warning, [0, 1, 2, 3])
  Rig.wear_out_slot(2 * 32)

  Rig.lose_supply(800)
  expect memory.power_failing().progress.saved == counts(2, 3, 0) and not Rig.is_dead()
  expect listed(restart(small.config), :critical) == "0:1/0 1:1/0"
}
