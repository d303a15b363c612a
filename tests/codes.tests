// How many codes a priority takes, also when an update allots it fewer than it has records.

import faultmem { Config, FaultMemory, Priority, Record }
import faultmem/flash { Flash }
import faultmem/simulated { Rig, SimulatedFlash }
import ../internal/slot
import ./controller {
  chip, codes_from, codes_in, config, counts, dip, listed, repeats, report_all, restart, run_plan,
  start,
}
import ./small

with Flash, Rig = SimulatedFlash.new(chip)

fn with_codes(priority: Priority, codes: u16, reserve: u16 = 0) -> Config {
  var settings = config
  settings.priorities.get(priority).codes = codes
  settings.priorities.get(priority).reserve = reserve
  settings
}

fn update(take memory: FaultMemory, settings: Config) -> FaultMemory {
  run_plan(memory)
  restart(settings)
}

test "every record is kept, and new codes are refused until there's a free place" {
  var memory = start()
  memory.report(:critical, 1)
  report_all(edit memory, :info, codes_from(1, 17))
  memory.flush()

  memory = update(memory, with_codes(:info, 16))
  expect memory.last_shutdown is :finished(_)
  expect repeats(memory, :critical) == [1] and repeats(memory, :info) == List.filled(17, 1)
  expect memory.report(:critical, 2) succeeds
  expect memory.report(:info, 17) succeeds
  expect memory.report(:info, 18) fails :table_full

  memory = update(memory, with_codes(:info, 16))
  expect listed(memory, :critical) == "1:1/0 2:1/0"
  expect codes_in(memory, :info) == codes_from(1, 17)
  expect repeats(memory, :info) == List.filled(16, 1) + [2]

  expect memory.clear_code(:info, 1)
  expect memory.report(:info, 18) fails :table_full
  expect memory.clear_code(:info, 2)
  expect memory.report(:info, 18) succeeds
}

test "a reserve of 0 forgets none of them, and a larger one forgets until its places are free" {
  var memory = start()
  report_all(edit memory, :critical, codes_from(1, 10))
  _ = memory.end_drive()

  memory = update(memory, with_codes(:critical, 4))
  expect memory.end_drive() == counts(0, 0, 0)
  expect memory.records(:critical).map(record => Int(record.age)) == List.filled(10, 2)

  reserving = with_codes(:critical, 4, reserve: 1)
  memory = update(memory, reserving)
  report_all(edit memory, :critical, [1, 2])
  expect memory.end_drive() == counts(7, 0, 0)
  expect listed(memory, :critical) == "1:2/1 2:2/1 10:1/3"
  expect listed(update(memory, reserving), :critical) == "1:2/1 2:2/1 10:1/3"
}

test "the reserve has to fit the lowered codes, and new ones are held to them after a clear" {
  var memory = start()
  report_all(edit memory, :info, codes_from(1, 17))
  memory.flush()
  run_plan(memory)

  before = (Rig.writes(), Rig.erases_by_sector())
  expect restart(with_codes(:info, 16, reserve: 17)) fails :reserve_too_large(:info)
  expect (Rig.writes(), Rig.erases_by_sector()) == before

  memory = FaultMemory.open(with_codes(:info, 16))
  expect memory.last_shutdown is :finished(_) and codes_in(memory, :info) == codes_from(1, 17)
  memory = dip(memory)
  expect codes_in(memory, :info) == codes_from(1, 17)
  expect memory.report(:info, 18) fails :table_full

  memory.clear(:info)
  expect report_all(edit memory, :info, codes_from(101, 116)) succeeds
  expect memory.report(:info, 117) fails :table_full
}

test "a full table refuses only new codes of its own priority" {
  with Flash, Rig = SimulatedFlash.new(small.chip) {
    var memory = small.start()
    for code in 0..4 { memory.report(:warning, u32(code)) }
    expect memory.report(:warning, 9) fails :table_full
    expect memory.report(:warning, 3) succeeds
    expect memory.report(:critical, 9) succeeds
  }
}

// No run could save them, but a tool that prepares the flash could.
test "a startup fails only for more records than the sector size allows codes" {
  with Flash, Rig = SimulatedFlash.new(small.chip) {
    (priority, most) = each((Priority.critical, 5), (Priority.warning, 15), (Priority.info, 15))
    saved = most + each(0, 1)
    first_sector = 2 * Int(priority)
    layout = slot.Layout { sector_size: 1024, first_sector: u32(first_sector), sectors: 2 }
    Flash.write(first_sector * 1024, slot.encode(:seal(slot.Seal { generation: 1, layout })))
    for code in 1..=saved {
      record = Record { code: u32(code), count: 1, snapshot: [0; 16] }
      Flash.write(first_sector * 1024 + code * 32, slot.encode(:record(record)))
    }

    if saved == most {
      expect restart(small.config).records(priority).size == most
    } else {
      expect restart(small.config) fails :too_many_records(priority)
      expect Rig.writes() == saved + 1 and Rig.erases_by_sector().sum() == 0
    }
  }
}
