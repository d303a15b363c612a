// How long it takes to carry on from a plan, and the erased space that it leaves.

import faultmem { Config, FaultMemory, Priority }
import random
import faultmem/flash { Flash }
import faultmem/simulated { Rig, SimulatedFlash }
import ./controller { chip, codes_from, dip, repeats, report_all, restart, run_plan, start }
import ./settings { draw_settings }

with Flash, Rig = SimulatedFlash.new(chip)

// The table is full. A backlog of all 16 would get the erase started before the dip.
test "dips alone never use up the critical records' space, and take at most an erase and a copy" {
  var memory = FaultMemory.open(controller.config)
  memory.report(:critical, 0)
  memory = dip(memory)

  var times_us = Set<Int>()
  for _ in 0..30 {
    report_all(edit memory, :critical, codes_from(1, 15))
    halted = memory.power_failing()
    start_us = Rig.now_us()
    memory = halted.carry_on()
    times_us.add(Rig.now_us() - start_us)
    expect not memory.needs_flush()
  }

  expect times_us.keys().min() == 200 and times_us.keys().max() == 45_000 + 18 * 200
  expect repeats(restart(), :critical) == [1] + List.filled(15, 30)
}

// Code 1 is the first to be copied, so the plan's count of it isn't in the half-made copy.
test "a dip in the middle of a move loses no count" {
  var settings = controller.config
  settings.priorities.critical.hold_ticks = 0
  var memory = start(settings)
  report_all(edit memory, :critical, codes_from(1, 16))
  while Flash.write.calls.last()?.args.address != chip.sector_size + 32 {
    memory.report(:critical, 1)
    memory.tick()
  }

  memory.report(:critical, 1)
  before = copy memory.records(:critical)
  memory = dip(memory)
  for _ in 0..20 { memory.tick() }
  run_plan(memory)
  expect restart().records(:critical) == before
}

// It may stop with an erase or a move under way, or with no erased space.
fn drive(edit memory: FaultMemory, config: Config, edit rng: random.Rng) {
  reports_in_ten = rng.below(10)
  for _ in 0..rng.below(150) {
    priority = [Priority.critical, :critical, :warning, :info][rng.below(4)]
    if rng.below(10) < reports_in_ten {
      memory.report(priority, u32(rng.below(config.priorities.get(priority).codes))) catch _ {}
    } else {
      memory.tick()
      Rig.wait(rng.below(300))
    }
  }
}

// Returns the time from the end of a plan until the memory can be used, after some earlier dips.
fn time_to_resume(seed: u64, earlier_dips: Int, is_startup: Bool) -> Int {
  var rng = random.new(seed)
  (config, drawn_chip) = draw_settings(edit rng)
  with Flash, Rig = SimulatedFlash.new(drawn_chip) {
    var memory = FaultMemory.open(config)
    for _ in 0..earlier_dips {
      drive(edit memory, config, edit rng)
      memory = dip(memory)
    }

    drive(edit memory, config, edit rng)
    halted = memory.power_failing()
    start_us = Rig.now_us()
    memory = if is_startup { FaultMemory.open(config) } else { halted.carry_on() }
    took_us = Rig.now_us() - start_us

    // A poll of the simulated chip can run 10 us past the end of its erase.
    writes = memory.records(:critical).size + 2
    expect is_startup or took_us < drawn_chip.erase_us + 10 + writes * drawn_chip.write_us
    expect memory.report(:critical, 0) succeeds
    took_us
  }
}

test "on sound flash, carrying on takes no longer than a startup in its place" (seed: u64) {
  set_time_limit(120s)
  for earlier_dips in 0..6 {
    expect time_to_resume(seed, earlier_dips, is_startup: false)
      <= time_to_resume(seed, earlier_dips, is_startup: true)
  }
}
