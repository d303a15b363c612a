// A spare critical sector that won't erase.

import faultmem { Budget, Config, FaultMemory, WornOut }
import faultmem/flash { Flash }
import faultmem/simulated { Chip, Rig, SimulatedFlash }
import ./controller {
  chip, codes_from, config, counts, listed, repeats, report_all, restart, run_plan,
}

with Flash, Rig = SimulatedFlash.new(chip)

fn run_cycles(edit memory: FaultMemory, cycles: Int) {
  for _ in 0..cycles {
    memory.tick()
    Rig.wait(1000)
  }
}

test "ticks give up on it, a flush says so, and records are still saved" {
  Rig.wear_out_sector(1)
  var memory = FaultMemory.open(config)
  run_cycles(edit memory, 1000)
  expect Rig.erases_by_sector()[1] <= 3
  expect memory.needs_flush()

  memory.report(:critical, 1)
  memory.report(:warning, 1)
  expect memory.flush() fails WornOut {}
  expect memory.plan().waiting == counts(0, 0, 0) and memory.needs_flush()
  expect memory.report(:critical, 2) succeeds

  run_plan(memory)
  next = restart()
  expect next.last_shutdown is :finished(_)
  expect listed(next, :critical) == "1:1/0 2:1/0" and listed(next, :warning) == "1:1/0"
}

test "a flush succeeds if another spare erases" {
  var settings = config
  settings.priorities.critical.sectors = 3
  with Flash, Rig = SimulatedFlash.new(Chip { ..chip, sectors: 7 }) {
    Rig.wear_out_sector(1)
    var memory = FaultMemory.open(settings)
    expect memory.flush() succeeds
    expect not memory.needs_flush()
  }
}

test "on a chip that can't suspend an erase, it doesn't take the plan's time" {
  settings = Config { ..config, budget: Budget { ..config.budget, erase_wait_us: 45_000 } }
  with Flash, Rig = SimulatedFlash.new(Chip { ..chip, suspend_us: none }) {
    Rig.wear_out_sector(1)
    var memory = FaultMemory.open(settings)
    expect memory.flush() fails WornOut {}
    for _ in 0..500 {
      memory.report(:critical, 1)
      run_cycles(edit memory, 10)
    }

    report_all(edit memory, :warning, codes_from(1, 5))
    expect memory.plan().planned.warning == 5
    run_plan(memory)
    next = restart(settings)
    expect repeats(next, :critical) == [500] and repeats(next, :warning) == [1, 1, 1, 1, 1]
  }
}
