// A workshop clears just the fault that it has repaired, or a whole priority.

import faultmem { FaultMemory, Priority, WornOut }
import faultmem/flash { Flash }
import faultmem/simulated { Chip, Rig, SimulatedFlash }
import ./controller {
  chip, config, counts, does_succeed, full_capacitor_us, listed, report_all, restart, run_plan,
  start,
}
import ./small

with Flash, Rig = SimulatedFlash.new(chip)

// Each priority has codes 1, 2 and 3 saved, a repeat of 3 waiting, and code 4 that was never saved.
fn with_four_codes() -> FaultMemory {
  var memory = FaultMemory.open(config)
  for priority in Priority.all {
    for code in 1..=3 { memory.report(priority, u32(code), [u8(code); 16]) }
  }

  memory.flush()
  for priority in Priority.all {
    for code in 3..=4 { memory.report(priority, u32(code), [9; 16]) }
  }

  memory
}

test "clearing a code, waiting or saved, leaves every other record as it was" {
  (cleared, code) = (each(Priority.all), u32(each(1..=4)))
  var memory = with_four_codes()
  before = copy memory.records(cleared)
  left = before.filter(record => record.code != code)
  expect memory.clear_code(cleared, code)
  expect memory.records(cleared) == left

  run_plan(memory)
  next = restart()
  for priority in Priority.all {
    expect next.records(priority) == if priority == cleared { left } else { before }
  }
}

test "clearing a code keeps the others' ages, also after a reset" {
  var memory = start()
  report_all(edit memory, :critical, [1, 2, 3])
  memory.report(:warning, 2)
  _ = memory.end_drive()
  report_all(edit memory, :critical, [2, 3])
  expect memory.clear_code(:critical, 2)
  for _ in 0..2 {
    expect listed(memory, :critical) == "1:1/1 3:2/0" and listed(memory, :warning) == "2:1/1"
    before = (Rig.writes(), Rig.erases_by_sector())
    expect not memory.clear_code(:critical, 9)
    expect (Rig.writes(), Rig.erases_by_sector()) == before
    memory = restart()
  }
}

test "a code that's cleared and reported again is a new record" {
  var memory = with_four_codes()
  expect memory.clear_code(:critical, 1)
  for code in [1, 4] { memory.report(:critical, u32(code)) }
  run_plan(memory)
  expect restart().records(:critical).map(record => (record.code, record.count))
    == [(2, 1), (3, 2), (4, 2), (1, 1)]
}

test "clearing a code that isn't there leaves the backlog waiting and an erase running" {
  var memory = FaultMemory.open(config)
  memory.report(:critical, 1)
  memory.tick()

  before = (Rig.now_us(), Rig.writes(), Rig.erases_by_sector())
  expect not memory.clear_code(:warning, 1) and not memory.clear_code(:critical, 9)
  expect (Rig.now_us(), Rig.writes(), Rig.erases_by_sector()) == before
  expect Rig.is_erasing() and memory.plan().waiting == counts(1, 0, 0)
}

test "a code that worn flash can't forget is kept, and other priorities' can still be cleared" {
  var memory = with_four_codes()
  before = copy memory.records(:warning)
  Rig.wear_out_sector(3)
  expect memory.clear_code(:warning, 2) fails WornOut {}
  expect memory.records(:warning) == before
  expect memory.clear_code(:info, 2)

  run_plan(memory)
  expect restart().records(:warning) == before
}

test "whenever the supply fails, the code is whole or gone, and the critical backlog is saved" {
  (cleared, after_us) = (each(Priority.critical, :warning), each(0..50) * 100)
  with Flash, Rig = SimulatedFlash.new(Chip { ..chip, erase_us: 5000 }, u64(after_us)) {
    var memory = with_four_codes()
    before = copy memory.records(cleared)
    Rig.lose_supply(after_us + full_capacitor_us)
    is_cleared = memory.clear_code(cleared, 2) catch _ { false }

    next = restart()
    found = next.records(cleared)
    if found.any(record => record.code == 2) {
      expect not is_cleared and found[..2] == before[..2] and found[2].code == 3
    } else {
      expect found == before.filter(record => record.code != 2)
    }

    expect next.records(:critical).last_items(2) == before[2..]
  }
}

test "clearing a priority makes room in it, and leaves the others alone" {
  with Flash, Rig = SimulatedFlash.new(small.chip) {
    cleared = each(Priority.all)
    var memory = small.start()
    for priority in Priority.all { report_all(edit memory, priority, [0, 1, 2, 3]) }
    memory.flush()

    memory.clear(cleared)
    memory.report(cleared, 9)
    _ = memory.power_failing()

    next = restart(small.config)
    for priority in Priority.all {
      expect listed(next, priority)
        == if priority == cleared { "9:1/0" } else { "0:1/0 1:1/0 2:1/0 3:1/0" }
    }
  }
}

test "a clear that's cut short keeps all of the records or none" {
  with Flash, Rig = SimulatedFlash.new(small.chip) {
    var memory = small.start()
    report_all(edit memory, :warning, [0, 1, 2, 3])
    memory.flush()

    Rig.lose_supply(each(0..14) * 50)
    is_cleared = does_succeed(() => memory.clear(:warning))

    left = restart(small.config).records(:warning).size
    expect left == 0 or (left == 4 and not is_cleared)
  }
}
