import ./internal/slot
import ./simulated { Chip, Rig, SimulatedFlash }
import ./tests/controller {
  codes_from, codes_in, counts, does_succeed, listed, repeats, report_all, restart, run_cycles,
}
import ./tests/small

with Flash, Rig = SimulatedFlash.new(small.chip)

test "records that were held long enough are there after a restart, with their last snapshot" {
  var memory = small.start()
  for priority in Priority.all {
    memory.report(priority, 7, [1; 16])
    memory.report(priority, 7, [2; 16])
  }

  run_cycles(edit memory, 21)
  next = restart(small.config)
  for priority in Priority.all {
    expect next.records(priority) == [Record { code: 7, count: 2, snapshot: [2; 16] }]
  }
}

test "a fault that keeps recurring is written once in each holding period" {
  var memory = small.start()
  before = Rig.writes()
  for _ in 0..100 {
    for _ in 0..50 { memory.report(:critical, 7) }
    run_cycles(edit memory, 1)
  }

  expect Rig.writes() - before == 10 and listed(restart(small.config), :critical) == "7:5000/0"
}

test "a lesser record that's due waits until no critical one does" {
  var memory = small.start()
  memory.report(:info, 1)
  memory.report(:warning, 2)
  run_cycles(edit memory, 19)
  memory.report(:critical, 3)

  before = Rig.writes()
  run_cycles(edit memory, 9)
  expect Rig.writes() == before
  run_cycles(edit memory, 1)

  next = restart(small.config)
  expect listed(next, :critical) == "3:1/0" and listed(next, :warning) == "2:1/0"
  expect listed(next, :info) == ""
}

test "a full table refuses only new codes of its own priority" {
  var memory = small.start()
  for code in 0..4 { memory.report(:warning, u32(code)) }
  expect memory.report(:warning, 9) fails :table_full
  expect memory.report(:warning, 3) succeeds
  expect memory.report(:critical, 9) succeeds
}

test "a sector size that can't work is refused" {
  expect FaultMemory.open(Config {
    ..small.config,
    sector_size: each(u32(1000), 1 << 21),
  }) fails :bad_sector_size

  needed = SizeNeeded { priority: :critical, bytes: 800 }
  expect FaultMemory.open(Config { ..small.config, sector_size: 768 }) fails :sector_too_small(
    needed
  )
}

test "a config that doesn't match the flash is refused, and nothing is lost" {
  var memory = small.start()
  for code in 0..2 { memory.report(:info, u32(code)) }
  run_cycles(edit memory, 21)

  var changed = small.config
  changed.priorities.critical.sectors = 3
  expect restart(changed) fails :other_layout
  expect listed(restart(small.config), :info) == "0:1/0 1:1/0"
}

// No run could save them, but a tool that prepares the flash could.
test "a startup fails only for more records than the sector size allows codes" {
  (priority, most) = each((Priority.critical, 5), (Priority.warning, 15), (Priority.info, 15))
  saved = most + each(0, 1)
  first_sector = 2 * Int(priority)
  layout = slot.Layout { sector_size: 1024, first_sector: u32(first_sector), sectors: 2 }
  Flash.write(first_sector * 1024, slot.encode(:seal(slot.Seal { generation: 1, layout })))
  for code in 1..=saved {
    record = Record { code: u32(code), count: 1, snapshot: [0; 16] }
    Flash.write(first_sector * 1024 + code * 32, slot.encode(:record(record)))
  }

  if saved == most {
    expect restart(small.config).records(priority).size == most
  } else {
    expect restart(small.config) fails :too_many_records(priority)
    expect Rig.writes() == saved + 1 and Rig.erases_by_sector().sum() == 0
  }
}

test "worn-out lesser sectors keep their records, and don't stop critical ones" {
  var memory = small.start()
  memory.report(:warning, 1)
  run_cycles(edit memory, 20)
  for sector in 2..6 { Rig.wear_out_sector(sector) }

  memory = restart(small.config)
  expect memory.flush() fails WornOut {}
  memory.report(:warning, 1)
  memory.report(:critical, 2)
  run_cycles(edit memory, 30)
  memory = restart(small.config)
  expect listed(memory, :warning) == "1:1/0" and listed(memory, :critical) == "2:1/0"
}

test "the plan saves every critical record, and then as many lesser ones as there's time for" {
  var memory = small.start()
  report_all(edit memory, :info, [0, 1])
  report_all(edit memory, :warning, [0, 1])
  report_all(edit memory, :critical, [0, 1, 2])
  expect memory.plan() == Plan { waiting: counts(3, 2, 2), planned: counts(3, 2, 1) }

  Rig.lose_supply(800)  // Two writes' time has gone on the call that was under way.
  expect memory.power_failing().progress.saved == counts(3, 2, 1) and not Rig.is_dead()

  next = restart(small.config)
  expect next.records(:critical).size == 3 and next.records(:warning).size == 2
  expect listed(next, :info) == "0:1/0"
}

test "the plan allows for an erase that's under way" {
  var memory = FaultMemory.open(small.config)
  memory.report(:warning, 1)
  memory.report(:critical, 2)
  expect memory.plan().planned == counts(1, 1, 0)

  memory.tick()
  expect Rig.is_erasing() and memory.plan().planned == counts(1, 0, 0)
  Rig.lose_supply(800)
  expect memory.power_failing().progress.saved == counts(1, 0, 0) and not Rig.is_dead()
  expect listed(restart(small.config), :critical) == "2:1/0"
}

test "a critical record whose write fails takes a lesser one's time" {
  var memory = small.start()
  report_all(edit memory, :critical, [0, 1])
  report_all(edit memory, :warning, [0, 1, 2, 3])
  Rig.wear_out_slot(2 * 32)

  Rig.lose_supply(800)
  expect memory.power_failing().progress.saved == counts(2, 3, 0) and not Rig.is_dead()
  expect listed(restart(small.config), :critical) == "0:1/0 1:1/0"
}

test "lesser records stop being saved early before they use the plan's erased space" {
  var memory = small.start()
  for _ in 0..20 {
    report_all(edit memory, :warning, [0, 1, 2, 3])
    run_cycles(edit memory, 25)
  }

  expect memory.power_failing().progress.saved == counts(0, 4, 0)
  expect restart(small.config).records(:warning).map(each => each.count) == [20, 20, 20, 20]
}

test "the next startup says how far the plan got" {
  writes = each(0..9)
  var memory = small.start()
  expect memory.last_shutdown == :first_start
  report_all(edit memory, :critical, [0, 1, 2])
  report_all(edit memory, :warning, [0, 1])
  report_all(edit memory, :info, [0, 1])

  // The capacitor lasts for this many writes, and the next one may or may not get through.
  Rig.lose_supply(writes * 100 + 50)
  _ = memory.power_failing()

  next = restart(small.config)
  saved = counts(
    u16(next.records(:critical).size),
    u16(next.records(:warning).size),
    u16(next.records(:info).size),
  )

  progress = Progress { waiting: counts(3, 2, 2), planned: counts(3, 2, 1), saved }
  match next.last_shutdown {
    :first_start => expect false
    :no_plan => expect writes == 0 and saved == counts(0, 0, 0)
    :cut_short(found) => expect found == progress and writes < 8
    :finished(found) => expect found == progress and saved == progress.planned and writes >= 7
  }

  // The first write and the fifth are notes.
  if writes < 8 {
    records = writes - 1 - Int(writes >= 5)
    expect records <= saved.critical + saved.warning + saved.info <= records + 1
  }
}

test "a worn slot under the plan's second note isn't blamed on the capacitor" {
  var memory = small.start()
  memory.report(:critical, 1)
  Rig.wear_out_slot(3 * 32)

  Rig.lose_supply(800)
  progress = memory.power_failing().progress
  expect restart(small.config).last_shutdown == :finished(progress)
}

// The plan has time for eight writes: four records, two notes and two that fail.
test "with any two of the plan's slots worn, the next startup says how far it got" {
  (first_worn, second_worn, writes) = (each(1..7), each(1..7), each(1..9))
  var memory = small.start()
  report_all(edit memory, :critical, [0, 1])
  report_all(edit memory, :warning, [0, 1])
  for worn in [first_worn, second_worn] { Rig.wear_out_slot(worn * 32) }

  Rig.lose_supply(writes * 100)
  _ = memory.power_failing()
  has_ended = not Rig.is_dead()

  next = restart(small.config)
  saved = counts(u16(next.records(:critical).size), u16(next.records(:warning).size), 0)
  progress = Progress { waiting: counts(2, 2, 0), planned: counts(2, 2, 0), saved }
  expect has_ended or writes < 8
  match next.last_shutdown {
    :first_start => expect false
    // The first note isn't tried again, since that would hold up the critical records.
    :no_plan => expect not has_ended and min(first_worn, second_worn) == 1
    :cut_short(found) => expect found == progress and not has_ended
    :finished(found) => expect found == progress and saved == progress.planned
  }
}

// The plan has time for six lesser writes. After seven plans, warnings have only three slots left.
test "with any two lesser slots worn, the next startup says how far the plan got" {
  (earlier_plans, infos, writes) = (each(0, 7), each(0, 1, 3), each(2..9))
  var memory = small.start()
  for _ in 0..earlier_plans {
    report_all(edit memory, :warning, [0, 1, 2, 3])
    _ = memory.power_failing()
    memory = restart(small.config)
  }

  report_all(edit memory, :warning, [0, 1, 2])
  report_all(edit memory, :info, codes_from(0, infos - 1))
  warning_slot = 2 * 32 + Int(memory.areas.warning.log.next_slot())
  slots = [warning_slot, warning_slot + 1, warning_slot + 2, 4 * 32 + 1, 4 * 32 + 2, 4 * 32 + 3]
  first_worn = each(0..6)
  worn = [slots[first_worn] * 32, slots[each(first_worn..6)] * 32]
  for address in worn { Rig.wear_out_slot(address) }

  Rig.lose_supply(writes * 100)
  told = memory.power_failing().progress
  has_ended = not Rig.is_dead()
  written = Flash.write.calls.map(call => call.args.address)
  has_given_up = [2, 4].any(sector => {
    written.last_where(address => address / 1024 == sector) is some(last) and worn.has(last)
  })

  var next = restart(small.config)
  warnings = next.records(:warning).count(record => record.count == earlier_plans + 1)
  progress = Progress { ..told, saved: counts(0, u16(warnings), u16(next.records(:info).size)) }
  if has_ended {
    expect progress == told
    expect next.last_shutdown == if has_given_up { :cut_short(told) } else { :finished(told) }
  } else {
    // The write that was cut short may be whole, and may have been the last.
    expect next.last_shutdown == :cut_short(progress)
      or (next.last_shutdown == :finished(progress) and progress.saved != told.saved)
  }

  // The chip panics if this writes a slot that was disturbed.
  for priority in Priority.all { report_all(edit next, priority, [0, 1]) }
  _ = next.power_failing()
}

test "an earlier run's plan isn't reported again" {
  _ = small.start().power_failing()
  expect restart(small.config).last_shutdown is :finished(_)
  expect restart(small.config).last_shutdown == :no_plan
}

test "a startup after a finished plan erases nothing" {
  _ = small.start().power_failing()
  before = Rig.erases_by_sector()
  for _ in 0..4 {
    var memory = restart(small.config)
    memory.report(:critical, 1)
    run_cycles(edit memory, 3)
    _ = memory.power_failing()
  }

  expect Rig.erases_by_sector() == before and listed(restart(small.config), :critical) == "1:4/0"
}

test "the memory can be opened again if the supply recovers during a suspended erase" {
  with Flash, Rig = SimulatedFlash.new(Chip { ..small.chip, erase_us: 9000, suspend_us: 50 }) {
    var memory = small.start()
    memory.report(:critical, 1)
    _ = memory.power_failing()
    expect Rig.is_erasing()
    expect listed(FaultMemory.open(small.config), :critical) == "1:1/0"
  }
}

test "a flush saves everything, even during an erase" {
  var memory = FaultMemory.open(small.config)
  for priority in Priority.all { report_all(edit memory, priority, [0]) }
  memory.tick()
  expect Rig.is_erasing()

  memory.flush()
  expect memory.plan().waiting == counts(0, 0, 0) and not Rig.is_erasing()
  next = restart(small.config)
  expect Priority.all.all(priority => listed(next, priority) == "0:1/0")
}

test "a flush gives lesser records erased space again, unless their sectors are worn out" {
  var memory = small.start()
  for is_worn in [false, true] {
    while not memory.needs_flush() {
      memory.report(:info, 1)
      run_cycles(edit memory, 20)
    }

    memory.report(:info, 1)
    if is_worn {
      for sector in 4..6 { Rig.wear_out_sector(sector) }
      expect memory.flush() fails WornOut {}
    } else {
      memory.flush()
    }

    expect memory.needs_flush() == is_worn and memory.plan().planned.info == u16(is_worn)
  }
}

test "clearing a priority makes room in it, and leaves the others alone" {
  cleared = each(Priority.all)
  var memory = small.start()
  for priority in Priority.all { report_all(edit memory, priority, [0, 1, 2, 3]) }
  memory.flush()

  memory.clear(cleared)
  memory.report(cleared, 9)
  _ = memory.power_failing()

  next = restart(small.config)
  for priority in Priority.all {
    expect listed(next, priority)
      == if priority == cleared { "9:1/0" } else { "0:1/0 1:1/0 2:1/0 3:1/0" }
  }
}

test "a clear that's cut short keeps all of the records or none" {
  var memory = small.start()
  report_all(edit memory, :warning, [0, 1, 2, 3])
  memory.flush()

  Rig.lose_supply(each(0..14) * 50)
  is_cleared = does_succeed(() => memory.clear(:warning))

  left = restart(small.config).records(:warning).size
  expect left == 0 or (left == 4 and not is_cleared)
}

test "a startup whose first write is torn doesn't spoil the next one" {
  with Flash, Rig = SimulatedFlash.new(small.chip, u64(each(0..12))) {
    var memory = small.start()
    memory.report(:critical, 1)
    _ = memory.power_failing()

    Rig.lose_supply(50)
    _ = FaultMemory.open(small.config)
    memory = restart(small.config)
    memory.report(:critical, 1)
    _ = memory.power_failing()
    expect listed(restart(small.config), :critical) == "1:2/0"
  }
}

test "each failure says what's wrong" {
  needed = SizeNeeded { priority: :info, bytes: 640 }
  expect "{OpenError.sector_too_small(needed)}" == "that many info codes need a sector_size of 640"
  expect "{OpenError.reserve_too_large(:info)}" == "the info reserve is larger than its codes"
  expect "{Refusal.table_full}" == "there's no room for another fault code at this priority"
  expect "{WornOut {}}" == "the flash has failed too many writes or erases"
}

// No run could count this far, but a tool that prepares the flash could write it.
test "a sector with the last generation keeps its records, as one with no spare left does" {
  layout = slot.Layout { sector_size: 1024, first_sector: 0, sectors: 2 }
  Flash.write(0, slot.encode(:seal(slot.Seal { generation: u64.max_value(), layout })))
  Flash.write(32, slot.encode(:record(Record { code: 7, count: 3, snapshot: [0; 16] })))

  var memory = small.start()
  expect memory.report(:critical, 7) fails :no_erased_space
  expect listed(restart(small.config), :critical) == "7:3/0"
}

fn largest_config() -> Config {
  allotment = Allotment { codes: 8189, hold_ticks: 10 }
  lesser_allotment = Allotment { ..allotment, codes: 16_383 }
  Config {
    sector_size: 1 << 20,
    budget: Budget { capacitor_us: 4_200_000, write_us: 100, erase_wait_us: 500 },
    priorities: ByPriority {
      critical: allotment,
      warning: lesser_allotment,
      info: lesser_allotment,
    },
  }
}

fn expect_each_code(memory: FaultMemory, priority: Priority, codes: Int, count: Int) {
  expect codes_in(memory, priority) == codes_from(0, codes - 1)
  expect repeats(memory, priority) == List.filled(codes, count)
}

test "the largest sectors and tables are saved and found again" {
  largest = largest_config()
  with Flash, Rig = SimulatedFlash.new(Chip { ..small.chip, sector_size: 1 << 20 }) {
    var memory = small.start(largest)
    for priority in Priority.all {
      report_all(edit memory, priority, codes_from(0, largest.priorities.get(priority).codes - 1))
    }

    Rig.lose_supply(largest.budget.capacitor_us)
    progress = memory.power_failing().progress
    expect progress.saved == counts(8189, 16_383, 16_383)

    next = restart(largest)
    expect next.last_shutdown == :finished(progress)
    for priority in Priority.all {
      codes = largest.priorities.get(priority).codes
      expect_each_code(next, priority, codes, count: 1)
    }
  }
}

test "the largest tables are kept when their codes are lowered to one" {
  var largest = largest_config()
  with Flash, Rig = SimulatedFlash.new(Chip { ..small.chip, sector_size: 1 << 20 }) {
    var memory = small.start(largest)
    sizes = Priority.all.map(priority => Int(largest.priorities.get(priority).codes))
    for at, priority in Priority.all {
      report_all(edit memory, priority, codes_from(0, sizes[at] - 1))
      largest.priorities.get(priority).codes = 1
    }

    memory.flush()
    memory = restart(largest)
    memory.flush()
    for at, priority in Priority.all {
      report_all(edit memory, priority, codes_from(0, sizes[at] - 1))
    }

    _ = memory.power_failing()

    next = restart(largest)
    for at, priority in Priority.all { expect_each_code(next, priority, sizes[at], count: 2) }
  }
}

// Each plan has time for 9,996 records, and the third dip has to move the critical ones.
test "the largest tables go through dips, which save the lesser records a part at a time" {
  var largest = largest_config()
  largest.budget.capacitor_us = 1_000_000
  with Flash, Rig = SimulatedFlash.new(Chip { ..small.chip, sector_size: 1 << 20 }) {
    var memory = small.start(largest)
    for priority in [Priority.warning, :info] {
      report_all(edit memory, priority, codes_from(0, 16_382))
    }

    for dips in 1..=3 {
      report_all(edit memory, :critical, codes_from(0, 8188))
      halted = memory.power_failing()
      writes = Rig.writes()
      memory = halted.carry_on()
      expect Rig.writes() - writes == if dips == 3 { 8189 + 2 } else { 1 }
      expect memory.plan().waiting == counts(0, u16(16_383 - dips * (9996 - 8189)), 16_383)
    }

    for _ in 0..3 { memory = memory.power_failing().carry_on() }
    next = restart(largest)
    for (priority, codes, count) in [
      (Priority.critical, 8189, 3),
      (:warning, 16_383, 1),
      (:info, 16_383, 1),
    ] {
      expect_each_code(next, priority, codes, count)
    }
  }
}

// Without ticks, nothing makes more.
fn FaultMemory.use_up_erased_space(edit self) {
  for n in 0..1000 {
    @report(:critical, u32(n % 4)) catch :no_erased_space { return }
  }

  panic("it never ran out")
}

test "one worn slot, just as erased space runs out, doesn't stop the critical records" {
  // The plan has time for two records, and none during an erase.
  var memory = small.start(Config {
    ..small.config,
    budget: Budget { ..small.config.budget, capacitor_us: 600 },
  })

  memory.use_up_erased_space()
  memory.tick()  // This begins a move, which the flush gives up.
  Rig.wear_out_slot(Int(memory.areas.critical.log.next_slot()) * 32)
  memory.flush() catch _ {}

  run_cycles(edit memory, 100)
  expect memory.plan().waiting.critical == 0
  expect report_all(edit memory, :critical, [0, 1, 2, 3]) succeeds
  expect memory.flush() succeeds
}
