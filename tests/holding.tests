// Records wait in memory for their repeats, and ticks write them when they are due.

import faultmem { Priority, Record }
import faultmem/flash { Flash }
import faultmem/simulated { Rig, SimulatedFlash }
import ./controller {
  chip, codes_from, codes_in, counts, listed, repeats, report_all, restart, run_cycles, run_plan,
  start,
}
import ./small

with Flash, Rig = SimulatedFlash.new(small.chip)

test "records that were held long enough are there after a restart, with their last snapshot" {
  var memory = small.start()
  for priority in Priority.all {
    memory.report(priority, 7, [1; 16])
    memory.report(priority, 7, [2; 16])
  }

  run_cycles(edit memory, 21)
  next = restart(small.config)
  for priority in Priority.all {
    expect next.records(priority) == [Record { code: 7, count: 2, snapshot: [2; 16] }]
  }
}

test "a fault that keeps recurring is written once in each holding period" {
  var memory = small.start()
  before = Rig.writes()
  for _ in 0..100 {
    for _ in 0..50 { memory.report(:critical, 7) }
    run_cycles(edit memory, 1)
  }

  expect Rig.writes() - before == 10 and listed(restart(small.config), :critical) == "7:5000/0"
}

test "a lesser record that's due waits until no critical one does" {
  var memory = small.start()
  memory.report(:info, 1)
  memory.report(:warning, 2)
  run_cycles(edit memory, 19)
  memory.report(:critical, 3)

  before = Rig.writes()
  run_cycles(edit memory, 9)
  expect Rig.writes() == before
  run_cycles(edit memory, 1)

  next = restart(small.config)
  expect listed(next, :critical) == "3:1/0" and listed(next, :warning) == "2:1/0"
  expect listed(next, :info) == ""
}

test "lesser records stop being saved early before they use the plan's erased space" {
  var memory = small.start()
  for _ in 0..20 {
    report_all(edit memory, :warning, [0, 1, 2, 3])
    run_cycles(edit memory, 25)
  }

  expect memory.power_failing().progress.saved == counts(0, 4, 0)
  expect restart(small.config).records(:warning).map(each => each.count) == [20, 20, 20, 20]
}

test "two critical faults that keep recurring keep lesser records off the flash, and one doesn't" {
  (faults, left_waiting, returned) = each((2, 20, 15), (1, 0, 20))
  with Flash, Rig = SimulatedFlash.new(chip) {
    var memory = start()
    report_all(edit memory, :warning, codes_from(1, 20))
    run_cycles(edit memory, 30_000, critical: codes_from(1, faults))
    expect memory.plan().waiting.warning == left_waiting

    run_plan(memory)
    next = restart()
    expect repeats(next, :critical) == List.filled(faults, 30_000)
    expect codes_in(next, :warning) == codes_from(1, returned)
  }
}
