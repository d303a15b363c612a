// The end of a drive forgets old records, by the age limit and by the reserve.

import faultmem { AgeLimit, Config, FaultMemory, Priority, WornOut }
import faultmem/flash { Flash }
import faultmem/simulated { Chip, Rig, SimulatedFlash }
import ./controller {
  chip, codes_from, config, counts, full_capacitor_us, listed, report_all, restart, run_plan, start,
}

with Flash, Rig = SimulatedFlash.new(chip)

fn with_limit(limit: AgeLimit, priorities: [Priority] = [Priority.critical]) -> Config {
  var settings = config
  for priority in priorities { settings.priorities.get(priority).age_limit = limit }
  settings
}

fn with_reserve(reserve: u16, priority: Priority = :critical) -> Config {
  var settings = config
  settings.priorities.get(priority).reserve = reserve
  settings
}

test "a record is forgotten once it has reached the limit, and is new if it's reported again" {
  var memory = start(with_limit(2))
  report_all(edit memory, :critical, [1, 2])
  memory.report(:warning, 5)
  expect memory.end_drive() == counts(0, 0, 0) and listed(memory, :critical) == "1:1/1 2:1/1"
  memory.report(:critical, 2)
  expect memory.end_drive() == counts(0, 0, 0) and listed(memory, :critical) == "1:1/2 2:2/1"
  expect memory.end_drive() == counts(1, 0, 0)
  expect listed(memory, :critical) == "2:2/2" and listed(memory, :warning) == "5:1/3"

  memory = restart()
  expect listed(memory, :critical) == "2:2/2" and listed(memory, :warning) == "5:1/3"
  memory.report(:critical, 1)
  expect listed(memory, :critical) == "2:2/2 1:1/0"
  for _ in 0..300 { _ = memory.end_drive() }
  expect listed(memory, :critical) == "2:2/255 1:1/255" and listed(memory, :warning) == "5:1/255"
}

fn with_an_old_record_reported_again() -> FaultMemory {
  var memory = start(with_limit(2))
  memory.report(:critical, 1)
  for _ in 0..2 { _ = memory.end_drive() }
  memory.report(:critical, 1)
  expect listed(memory, :critical) == "1:2/0"
  memory
}

test "a report that the plan saved renews its record, and resets age nothing" {
  run_plan(with_an_old_record_reported_again())
  var memory = restart(with_limit(2))
  for _ in 0..50 { memory = restart(with_limit(2)) }
  expect listed(memory, :critical) == "1:2/0"
  expect memory.end_drive() == counts(0, 0, 0) and listed(memory, :critical) == "1:2/1"
}

test "a report that the power lost doesn't renew its record" {
  _ = with_an_old_record_reported_again()
  var memory = restart(with_limit(2))
  expect listed(memory, :critical) == "1:1/2"
  expect memory.end_drive() == counts(1, 0, 0) and listed(memory, :critical) == ""
}

fn in_the_third_drive() -> FaultMemory {
  var memory = start(with_reserve(3))
  report_all(edit memory, :critical, [4, 3, 2, 1])
  expect memory.end_drive() == counts(0, 0, 0)
  report_all(edit memory, :critical, [4, 5, 6])
  expect memory.end_drive() == counts(0, 0, 0)
  memory
}

test "the reserve takes the oldest records, and on a tie the one first reported earliest" {
  var memory = in_the_third_drive()
  memory.report(:critical, 3)
  report_all(edit memory, :critical, codes_from(7, 16))
  expect memory.report(:critical, 17) fails :table_full

  expect memory.end_drive() == counts(3, 0, 0)
  new_ones = codes_from(7, 16).map(code => "{code}:1/1").join(" ")
  expect listed(memory, :critical) == "3:2/1 5:1/2 6:1/2 {new_ones}"
  expect memory.report(:critical, 17) succeeds
}

test "the reserve takes no record that was reported in this drive" {
  var memory = in_the_third_drive()
  report_all(edit memory, :critical, codes_from(1, 16))
  expect memory.end_drive() == counts(0, 0, 0) and memory.records(:critical).size == 16
}

test "a reserve that's larger than its priority's codes is refused, and changes nothing" {
  priority = each(Priority.all)
  codes = config.priorities.get(priority).codes
  expect FaultMemory.open(with_reserve(codes + 1, priority)) fails :reserve_too_large(priority)
  expect Rig.writes() == 0 and Rig.erases_by_sector().sum() == 0
  expect FaultMemory.open(with_reserve(codes, priority)) succeeds
}

test "a new limit or reserve acts only when a drive ends" {
  var memory = start()
  memory.report(:info, 1)
  _ = memory.end_drive()

  memory = restart(each(with_limit(1, [Priority.info]), with_reserve(32, :info)))
  memory.flush()
  expect listed(memory, :info) == "1:1/1"
  expect memory.end_drive() == counts(0, 0, 1) and listed(restart(), :info) == ""
}

test "whenever the supply fails in an end, each priority has had all of it or none" {
  set_time_limit(120s)
  settings = with_limit(1, [Priority.critical, :warning])
  var outcomes = List<Text>()
  var after_us = 0, has_ended = false
  while not has_ended {
    with Flash, Rig = SimulatedFlash.new(chip, u64(after_us)) {
      var memory = start(settings)
      for priority in [Priority.critical, :warning] { report_all(edit memory, priority, [1, 2]) }
      _ = memory.end_drive()
      for priority in [Priority.critical, :warning] { memory.report(priority, 2) }

      Rig.lose_supply(after_us + full_capacitor_us)
      _ = memory.end_drive() catch _ {}
      has_ended = not Rig.is_dead()

      next = restart(settings)
      outcomes.push_unique("{listed(next, :critical)}, {listed(next, :warning)}")
    }

    // It writes between erases, so that's where the steps are short.
    is_near_writes = (after_us + full_capacitor_us + 1000) % chip.erase_us < 3000
    after_us += if is_near_writes { 50 } else { 1000 }
  }

  expect outcomes == ["2:2/1, 1:1/1 2:1/1", "2:2/1, 1:1/1 2:2/0", "2:2/1, 2:2/1"]
}

test "a priority that worn flash keeps from forgetting doesn't age either, and the others go on" {
  worn = each(Priority.all)
  var memory = start(with_limit(1, Priority.all))
  for priority in Priority.all { report_all(edit memory, priority, [1, 2]) }
  _ = memory.end_drive()
  for priority in Priority.all { memory.report(priority, 2) }

  Rig.wear_out_slot((2 * Int(worn) + 1) * chip.sector_size)  // The other sector's seal
  expect memory.end_drive() fails WornOut {}
  for _ in 0..2 {
    for priority in Priority.all {
      expect listed(memory, priority) == if priority == worn { "1:1/1 2:2/0" } else { "2:2/1" }
    }

    memory = restart()
  }
}

test "with a limit, a new passing fault every 25 drives is never refused" {
  set_time_limit(120s)
  var memory = start(with_limit(40))
  for drive in 1..=1000 {
    if drive % 25 == 1 { memory.report(:critical, u32(drive / 25 + 1)) }
    expect memory.records(:critical).size <= 2
    _ = memory.end_drive()
    run_plan(memory)
    memory = restart(with_limit(40))
  }

  expect listed(memory, :critical) == "40:1/25"
}

test "an end leaves a flush nothing to do, whether it forgot records or brought on a move" {
  with Flash, Rig = SimulatedFlash.new(Chip { ..chip, erase_us: 500 }) {
    var memory = start(with_limit(150, Priority.all))
    for priority in Priority.all { memory.report(priority, 1) }
    for drive in 1..=151 {
      forgotten = u16(drive == 151)
      expect memory.end_drive() == counts(forgotten, forgotten, forgotten)
      before = (Rig.writes(), Rig.erases_by_sector())
      memory.flush()
      expect (Rig.writes(), Rig.erases_by_sector()) == before
    }
  }
}
