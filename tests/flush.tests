// A flush saves what is waiting, and makes erased space.

import faultmem { FaultMemory, Priority, WornOut }
import faultmem/flash { Flash }
import faultmem/simulated { Rig, SimulatedFlash }
import ./controller { counts, listed, report_all, restart, run_cycles }
import ./small

with Flash, Rig = SimulatedFlash.new(small.chip)

test "a flush saves everything, even during an erase" {
  var memory = FaultMemory.open(small.config)
  for priority in Priority.all { report_all(edit memory, priority, [0]) }
  memory.tick()
  expect Rig.is_erasing()

  memory.flush()
  expect memory.plan().waiting == counts(0, 0, 0) and not Rig.is_erasing()
  next = restart(small.config)
  expect Priority.all.all(priority => listed(next, priority) == "0:1/0")
}

test "a flush gives lesser records erased space again, unless their sectors are worn out" {
  var memory = small.start()
  for is_worn in [false, true] {
    while not memory.needs_flush() {
      memory.report(:info, 1)
      run_cycles(edit memory, 20)
    }

    memory.report(:info, 1)
    if is_worn {
      for sector in 4..6 { Rig.wear_out_sector(sector) }
      expect memory.flush() fails WornOut {}
    } else {
      memory.flush()
    }

    expect memory.needs_flush() == is_worn and memory.plan().planned.info == u16(is_worn)
  }
}
