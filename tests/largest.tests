// The largest sectors, with as many codes as they allow.

import faultmem { Allotment, Budget, ByPriority, Config, FaultMemory, Priority }
import faultmem/flash { Flash }
import faultmem/simulated { Chip, Rig, SimulatedFlash }
import ./controller {
  chip, codes_from, codes_in, config, counts, repeats, report_all, restart, start,
}
import ./small

fn largest_config() -> Config {
  allotment = Allotment { codes: 8189, hold_ticks: 10 }
  lesser_allotment = Allotment { ..allotment, codes: 16_383 }
  Config {
    sector_size: 1 << 20,
    budget: Budget { capacitor_us: 4_200_000, write_us: 100, erase_wait_us: 500 },
    priorities: ByPriority {
      critical: allotment,
      warning: lesser_allotment,
      info: lesser_allotment,
    },
  }
}

fn expect_each_code(memory: FaultMemory, priority: Priority, codes: Int, count: Int) {
  expect codes_in(memory, priority) == codes_from(0, codes - 1)
  expect repeats(memory, priority) == List.filled(codes, count)
}

test "the largest sectors and tables are saved and found again" {
  largest = largest_config()
  with Flash, Rig = SimulatedFlash.new(Chip { ..small.chip, sector_size: 1 << 20 }) {
    var memory = small.start(largest)
    for priority in Priority.all {
      report_all(edit memory, priority, codes_from(0, largest.priorities.get(priority).codes - 1))
    }

    Rig.lose_supply(largest.budget.capacitor_us)
    progress = memory.power_failing().progress
    expect progress.saved == counts(8189, 16_383, 16_383)

    next = restart(largest)
    expect next.last_shutdown == :finished(progress)
    for priority in Priority.all {
      codes = largest.priorities.get(priority).codes
      expect_each_code(next, priority, codes, count: 1)
    }
  }
}

test "the largest tables are kept when their codes are lowered to one" {
  var largest = largest_config()
  with Flash, Rig = SimulatedFlash.new(Chip { ..small.chip, sector_size: 1 << 20 }) {
    var memory = small.start(largest)
    sizes = Priority.all.map(priority => Int(largest.priorities.get(priority).codes))
    for at, priority in Priority.all {
      report_all(edit memory, priority, codes_from(0, sizes[at] - 1))
      largest.priorities.get(priority).codes = 1
    }

    memory.flush()
    memory = restart(largest)
    memory.flush()
    for at, priority in Priority.all {
      report_all(edit memory, priority, codes_from(0, sizes[at] - 1))
    }

    _ = memory.power_failing()

    next = restart(largest)
    for at, priority in Priority.all { expect_each_code(next, priority, sizes[at], count: 2) }
  }
}

// Each plan has time for 9,996 records, and the third dip has to move the critical ones.
test "the largest tables go through dips, which save the lesser records a part at a time" {
  var largest = largest_config()
  largest.budget.capacitor_us = 1_000_000
  with Flash, Rig = SimulatedFlash.new(Chip { ..small.chip, sector_size: 1 << 20 }) {
    var memory = small.start(largest)
    for priority in [Priority.warning, :info] {
      report_all(edit memory, priority, codes_from(0, 16_382))
    }

    for dips in 1..=3 {
      report_all(edit memory, :critical, codes_from(0, 8188))
      halted = memory.power_failing()
      writes = Rig.writes()
      memory = halted.carry_on()
      expect Rig.writes() - writes == if dips == 3 { 8189 + 2 } else { 1 }
      expect memory.plan().waiting == counts(0, u16(16_383 - dips * (9996 - 8189)), 16_383)
    }

    for _ in 0..3 { memory = memory.power_failing().carry_on() }
    next = restart(largest)
    for (priority, codes, count) in [
      (Priority.critical, 8189, 3),
      (:warning, 16_383, 1),
      (:info, 16_383, 1),
    ] {
      expect_each_code(next, priority, codes, count)
    }
  }
}

test "the largest tables forget and age their records, and clear a code" {
  var settings = Config { ..config, sector_size: 1 << 20 }
  for priority in Priority.all {
    codes: u16 = if priority == :critical { 8189 } else { 16_383 }
    settings.priorities.get(priority) = Allotment { codes, hold_ticks: 10, reserve: 5000 }
  }

  with Flash, Rig = SimulatedFlash.new(Chip { ..chip, sector_size: 1 << 20 }) {
    var memory = start(settings)
    for priority in Priority.all {
      report_all(edit memory, priority, codes_from(1, settings.priorities.get(priority).codes))
    }

    expect memory.end_drive() == counts(0, 0, 0)
    expect memory.end_drive() == counts(5000, 5000, 5000)
    for priority in Priority.all { expect memory.clear_code(priority, 5001) }
    expect memory.end_drive() == counts(0, 0, 0)

    next = restart(settings)
    for priority in Priority.all {
      expect next.records(priority).map(record => (Int(record.code), Int(record.age)))
        == codes_from(5002, settings.priorities.get(priority).codes).map(code => (code, 3))
    }
  }
}
