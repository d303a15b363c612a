// The supply's warning comes, the plan is carried out, and then the supply recovers.

import faultmem { Budget, Config, FaultMemory, Plan, Priority, Progress }
import faultmem/flash { Flash }
import faultmem/simulated { Rig, SimulatedFlash }
import ./controller {
  chip, codes_from, codes_in, config, counts, dip, listed, repeats, report_all, restart, run_plan,
  start,
}

with Flash, Rig = SimulatedFlash.new(chip)

// The plan has time for 16 of them.
fn with_31_waiting() -> FaultMemory {
  var memory = start()
  memory.report(:critical, 1)
  report_all(edit memory, :warning, codes_from(1, 20))
  report_all(edit memory, :info, codes_from(1, 10))
  memory
}

fn expect_all_31(memory: FaultMemory) {
  for (priority, last) in [(Priority.critical, 1), (:warning, 20), (:info, 10)] {
    expect codes_in(memory, priority) == codes_from(1, last)
    expect repeats(memory, priority) == List.filled(last, 1)
  }
}

test "what the plan had no time for goes on waiting, and the next plan saves it" {
  halted = with_31_waiting().power_failing()
  expect halted.progress.saved == counts(1, 15, 0)

  memory = halted.carry_on()
  expect_all_31(memory)
  left = counts(0, 5, 10)
  expect memory.plan().waiting == left

  run_plan(memory)
  next = restart()
  expect next.last_shutdown == :finished(Progress { waiting: left, planned: left, saved: left })
  expect_all_31(next)
}

test "a startup in place of carrying on has just what the plan saved" {
  progress = with_31_waiting().power_failing().progress
  next = FaultMemory.open(config)
  expect next.last_shutdown == :finished(progress)
  expect Priority.all.map(priority => next.records(priority).size) == [1, 15, 0]
}

test "reports after a dip add to the counts, whether or not the plan saved them" {
  var memory = dip(with_31_waiting())
  memory.report(:critical, 1)
  report_all(edit memory, :warning, [1, 20, 21])
  expect memory.plan() == Plan { waiting: counts(1, 7, 10), planned: counts(1, 7, 8) }

  run_plan(memory)
  next = restart()
  expect listed(next, :critical) == "1:2/0"
  expect codes_in(next, :warning) == codes_from(1, 21) and codes_in(next, :info) == codes_from(1, 8)
  expect repeats(next, :warning) == [2] + List.filled(18, 1) + [2, 1]
  expect repeats(next, :info) == List.filled(8, 1)
}

test "a dip doesn't start a holding period again" {
  var settings = config
  settings.priorities.warning.hold_ticks = 100
  var memory = start(settings)
  report_all(edit memory, :warning, codes_from(1, 20))
  for _ in 0..60 { memory.tick() }

  halted = memory.power_failing()
  expect halted.progress.saved == counts(0, 16, 0)
  memory = halted.carry_on()
  for _ in 0..39 { memory.tick() }
  expect memory.plan().waiting == counts(0, 4, 0)
  for _ in 0..4 { memory.tick() }
  expect memory.plan().waiting == counts(0, 0, 0)
}

fn expect_ages(memory: FaultMemory, critical: Int, warning: Int) {
  expect listed(memory, :critical) == "1:1/{critical}"
  expect listed(memory, :warning) == codes_from(1, 20).map(code => "{code}:2/{warning}").join(" ")
}

test "a dip ends no drive, and keeps the ages that reports renewed" {
  var memory = start()
  memory.report(:critical, 1)
  report_all(edit memory, :warning, codes_from(1, 20))
  _ = memory.end_drive()
  report_all(edit memory, :warning, codes_from(1, 20))
  memory = dip(memory)
  expect_ages(memory, critical: 1, warning: 0)

  _ = memory.end_drive()
  expect_ages(memory, critical: 2, warning: 1)
  run_plan(memory)
  expect_ages(restart(), critical: 2, warning: 1)
}

test "with nothing waiting, carrying on is one write, and keeps the startup's account" {
  halted = start().power_failing()
  (start_us, erases) = (Rig.now_us(), Rig.erases_by_sector())
  memory = halted.carry_on()
  expect Rig.now_us() - start_us <= 200 and Rig.erases_by_sector() == erases
  expect not memory.needs_flush() and memory.last_shutdown == :first_start
}

test "if the budget has no time for a plan, a dip writes nothing and loses nothing" {
  settings = Config { ..config, budget: Budget { ..config.budget, capacitor_us: 300 } }
  var memory = start(settings)
  memory.report(:critical, 1)
  memory.report(:warning, 1)
  writes = Rig.writes()
  memory = dip(memory)
  expect Rig.writes() == writes and memory.plan().waiting == counts(0, 1, 0)
  expect listed(memory, :critical) == "1:1/0" and listed(memory, :warning) == "1:1/0"

  memory.flush()
  run_plan(memory, capacitor_us: 300)
  next = restart(settings)
  expect listed(next, :critical) == "1:1/0" and listed(next, :warning) == "1:1/0"
}

test "after a dip, a loss of power with no warning isn't told as that dip's plan" {
  _ = dip(with_31_waiting())
  next = restart()
  expect next.last_shutdown == :no_plan
  expect Priority.all.map(priority => next.records(priority).size) == [1, 15, 0]
}

test "an erase that the plan suspended goes on at the next tick" {
  var memory = FaultMemory.open(config)
  memory.tick()
  memory.report(:critical, 1)
  erases = Rig.erases_by_sector()
  memory = dip(memory)
  expect Rig.is_erasing()

  memory.tick()
  Rig.wait(chip.erase_us)
  expect not Rig.is_erasing()
  memory.flush()
  expect Rig.erases_by_sector() == erases
}
