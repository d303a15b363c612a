import ./internal/slot
import ./simulated { Chip, Rig, SimulatedFlash }

const chip = Chip { sector_size: 1024, sectors: 6, write_us: 100, erase_us: 500 }

// The plan has time for six records, or for one if an erase is under way.
const small = Config {
  sector_size: 1024,
  budget: Budget { capacitor_us: 1000, write_us: 100, erase_wait_us: 500 },
  priorities: ByPriority {
    critical: Allotment { codes: 4, hold_ticks: 10 },
    warning: Allotment { codes: 4, hold_ticks: 20 },
    info: Allotment { codes: 4, hold_ticks: 20 },
  },
}

with Flash, Rig = SimulatedFlash.new(chip)

fn FaultMemory.run(edit self, ticks: Int) {
  for _ in 0..ticks {
    @tick()
    Rig.wait(1000)
  }
}

fn FaultMemory.counts(self, priority: Priority) -> List<(u32, u32)> {
  @records(priority).map(each => (each.code, each.count))
}

// Opens the memory, and gives it time to erase its spare sector.
fn start(settings: Config = small) -> FaultMemory {
  var memory = FaultMemory.open(settings)
  memory.run(3)
  memory
}

fn restart(settings: Config = small) -> FaultMemory {
  Rig.power_off()
  Rig.power_on()
  FaultMemory.open(settings)
}

test "records that were held long enough are there after a restart, with their last snapshot" {
  var memory = start()
  for priority in Priority.all {
    memory.report(priority, 7, [1; 16])
    memory.report(priority, 7, [2; 16])
  }

  memory.run(21)
  next = restart()
  for priority in Priority.all {
    expect next.records(priority) == [Record { code: 7, count: 2, snapshot: [2; 16] }]
  }
}

test "a fault that keeps recurring is written once in each holding period" {
  var memory = start()
  before = Rig.writes()
  for _ in 0..100 {
    for _ in 0..50 { memory.report(:critical, 7) }
    memory.run(1)
  }

  expect Rig.writes() - before == 10 and restart().counts(:critical) == [(7, 5000)]
}

test "a lesser record that's due waits until no critical one does" {
  var memory = start()
  memory.report(:info, 1)
  memory.report(:warning, 2)
  memory.run(19)
  memory.report(:critical, 3)

  before = Rig.writes()
  memory.run(9)
  expect Rig.writes() == before
  memory.run(1)

  next = restart()
  expect next.counts(:critical) == [(3, 1)] and next.counts(:warning) == [(2, 1)]
  expect next.counts(:info) == []
}

test "a full table refuses only new codes of its own priority" {
  var memory = start()
  for code in 0..4 { memory.report(:warning, u32(code)) }
  expect memory.report(:warning, 9) fails :table_full
  expect memory.report(:warning, 3) succeeds
  expect memory.report(:critical, 9) succeeds
}

test "a sector size that can't work is refused" {
  expect FaultMemory.open(Config {
    ..small,
    sector_size: each(u32(1000), 1 << 21),
  }) fails :bad_sector_size

  needed = SizeNeeded { priority: :critical, bytes: 800 }
  expect FaultMemory.open(Config { ..small, sector_size: 768 }) fails :sector_too_small(needed)
}

test "a config that doesn't match the flash is refused, and nothing is lost" {
  var memory = start()
  for code in 0..2 { memory.report(:info, u32(code)) }
  memory.run(21)

  var changed = small
  changed.priorities.critical.sectors = 3
  expect restart(changed) fails :other_layout
  expect restart().counts(:info) == [(0, 1), (1, 1)]
}

// No run could save them, but a tool that prepares the flash could.
test "a startup fails only for more records than the sector size allows codes" {
  (priority, most) = each((Priority.critical, 5), (Priority.warning, 15), (Priority.info, 15))
  saved = most + each(0, 1)
  first_sector = 2 * Int(priority)
  layout = slot.Layout { sector_size: 1024, first_sector: u32(first_sector), sectors: 2 }
  Flash.write(first_sector * 1024, slot.encode(:seal(slot.Seal { generation: 1, layout })))
  for code in 1..=saved {
    record = Record { code: u32(code), count: 1, snapshot: [0; 16] }
    Flash.write(first_sector * 1024 + code * 32, slot.encode(:record(record)))
  }

  if saved == most {
    expect restart().records(priority).size == most
  } else {
    expect restart() fails :too_many_records(priority)
    expect Rig.writes() == saved + 1 and Rig.erases_by_sector().sum() == 0
  }
}

test "worn-out lesser sectors keep their records, and don't stop critical ones" {
  var memory = start()
  memory.report(:warning, 1)
  memory.run(20)
  for sector in 2..6 { Rig.wear_out_sector(sector) }

  memory = restart()
  expect memory.flush() fails WornOut {}
  memory.report(:warning, 1)
  memory.report(:critical, 2)
  memory.run(30)
  memory = restart()
  expect memory.counts(:warning) == [(1, 1)] and memory.counts(:critical) == [(2, 1)]
}

fn FaultMemory.report_codes(edit self, priority: Priority, count: Int) {
  for code in 0..count { @report(priority, u32(code)) }
}

fn counts(critical: u16, warning: u16, info: u16) -> Counts { Counts { critical, warning, info } }

test "the plan saves every critical record, and then as many lesser ones as there's time for" {
  var memory = start()
  memory.report_codes(:info, 2)
  memory.report_codes(:warning, 2)
  memory.report_codes(:critical, 3)
  expect memory.plan() == Plan { waiting: counts(3, 2, 2), planned: counts(3, 2, 1) }

  Rig.lose_supply(800)  // Two writes' time has gone on the call that was under way.
  expect memory.power_failing().progress.saved == counts(3, 2, 1) and not Rig.is_dead()

  next = restart()
  expect next.records(:critical).size == 3 and next.records(:warning).size == 2
  expect next.counts(:info) == [(0, 1)]
}

test "the plan allows for an erase that's under way" {
  var memory = FaultMemory.open(small)
  memory.report(:warning, 1)
  memory.report(:critical, 2)
  expect memory.plan().planned == counts(1, 1, 0)

  memory.tick()
  expect Rig.is_erasing() and memory.plan().planned == counts(1, 0, 0)
  Rig.lose_supply(800)
  expect memory.power_failing().progress.saved == counts(1, 0, 0) and not Rig.is_dead()
  expect restart().counts(:critical) == [(2, 1)]
}

test "a critical record whose write fails takes a lesser one's time" {
  var memory = start()
  memory.report_codes(:critical, 2)
  memory.report_codes(:warning, 4)
  Rig.wear_out_slot(2 * 32)

  Rig.lose_supply(800)
  expect memory.power_failing().progress.saved == counts(2, 3, 0) and not Rig.is_dead()
  expect restart().counts(:critical) == [(0, 1), (1, 1)]
}

test "lesser records stop being saved early before they use the plan's erased space" {
  var memory = start()
  for _ in 0..20 {
    memory.report_codes(:warning, 4)
    memory.run(25)
  }

  expect memory.power_failing().progress.saved == counts(0, 4, 0)
  expect restart().records(:warning).map(each => each.count) == [20, 20, 20, 20]
}

test "the next startup says how far the plan got" {
  writes = each(0..9)
  var memory = start()
  expect memory.last_shutdown == :first_start
  memory.report_codes(:critical, 3)
  memory.report_codes(:warning, 2)
  memory.report_codes(:info, 2)

  // The capacitor lasts for this many writes, and the next one may or may not get through.
  Rig.lose_supply(writes * 100 + 50)
  _ = memory.power_failing()

  next = restart()
  saved = counts(
    u16(next.records(:critical).size),
    u16(next.records(:warning).size),
    u16(next.records(:info).size),
  )

  progress = Progress { waiting: counts(3, 2, 2), planned: counts(3, 2, 1), saved }
  match next.last_shutdown {
    :first_start => expect false
    :no_plan => expect writes == 0 and saved == counts(0, 0, 0)
    :cut_short(found) => expect found == progress and writes < 8
    :finished(found) => expect found == progress and saved == progress.planned and writes >= 7
  }

  // The first write and the fifth are notes.
  if writes < 8 {
    records = writes - 1 - Int(writes >= 5)
    expect records <= saved.critical + saved.warning + saved.info <= records + 1
  }
}

test "a worn slot under the plan's second note isn't blamed on the capacitor" {
  var memory = start()
  memory.report(:critical, 1)
  Rig.wear_out_slot(3 * 32)

  Rig.lose_supply(800)
  progress = memory.power_failing().progress
  expect restart().last_shutdown == :finished(progress)
}

// The plan has time for eight writes: four records, two notes and two that fail.
test "with any two of the plan's slots worn, the next startup says how far it got" {
  (first_worn, second_worn, writes) = (each(1..7), each(1..7), each(1..9))
  var memory = start()
  memory.report_codes(:critical, 2)
  memory.report_codes(:warning, 2)
  for worn in [first_worn, second_worn] { Rig.wear_out_slot(worn * 32) }

  Rig.lose_supply(writes * 100)
  _ = memory.power_failing()
  has_ended = not Rig.is_dead()

  next = restart()
  saved = counts(u16(next.records(:critical).size), u16(next.records(:warning).size), 0)
  progress = Progress { waiting: counts(2, 2, 0), planned: counts(2, 2, 0), saved }
  expect has_ended or writes < 8
  match next.last_shutdown {
    :first_start => expect false
    // The first note isn't tried again, since that would hold up the critical records.
    :no_plan => expect not has_ended and min(first_worn, second_worn) == 1
    :cut_short(found) => expect found == progress and not has_ended
    :finished(found) => expect found == progress and saved == progress.planned
  }
}

// The plan has time for six lesser writes. After seven plans, warnings have only three slots left.
test "with any two lesser slots worn, the next startup says how far the plan got" {
  (earlier_plans, infos, writes) = (each(0, 7), each(0, 1, 3), each(2..9))
  var memory = start()
  for _ in 0..earlier_plans {
    memory.report_codes(:warning, 4)
    _ = memory.power_failing()
    memory = restart()
  }

  memory.report_codes(:warning, 3)
  memory.report_codes(:info, infos)
  warning_slot = 2 * 32 + Int(memory.areas.warning.log.next_slot())
  slots = [warning_slot, warning_slot + 1, warning_slot + 2, 4 * 32 + 1, 4 * 32 + 2, 4 * 32 + 3]
  first_worn = each(0..6)
  worn = [slots[first_worn] * 32, slots[each(first_worn..6)] * 32]
  for address in worn { Rig.wear_out_slot(address) }

  Rig.lose_supply(writes * 100)
  told = memory.power_failing().progress
  has_ended = not Rig.is_dead()
  written = Flash.write.calls.map(call => call.args.address)
  has_given_up = [2, 4].any(sector => {
    written.last_where(address => address / 1024 == sector) is some(last) and worn.has(last)
  })

  var next = restart()
  warnings = next.records(:warning).count(record => record.count == earlier_plans + 1)
  progress = Progress { ..told, saved: counts(0, u16(warnings), u16(next.records(:info).size)) }
  if has_ended {
    expect progress == told
    expect next.last_shutdown == if has_given_up { :cut_short(told) } else { :finished(told) }
  } else {
    // The write that was cut short may be whole, and may have been the last.
    expect next.last_shutdown == :cut_short(progress)
      or (next.last_shutdown == :finished(progress) and progress.saved != told.saved)
  }

  // The chip panics if this writes a slot that was disturbed.
  for priority in Priority.all { next.report_codes(priority, 2) }
  _ = next.power_failing()
}

test "an earlier run's plan isn't reported again" {
  _ = start().power_failing()
  expect restart().last_shutdown is :finished(_)
  expect restart().last_shutdown == :no_plan
}

test "a startup after a finished plan erases nothing" {
  _ = start().power_failing()
  before = Rig.erases_by_sector()
  for _ in 0..4 {
    var memory = restart()
    memory.report(:critical, 1)
    memory.run(3)
    _ = memory.power_failing()
  }

  expect Rig.erases_by_sector() == before and restart().counts(:critical) == [(1, 4)]
}

test "the memory can be opened again if the supply recovers during a suspended erase" {
  with Flash, Rig = SimulatedFlash.new(Chip { ..chip, erase_us: 9000, suspend_us: 50 }) {
    var memory = start()
    memory.report(:critical, 1)
    _ = memory.power_failing()
    expect Rig.is_erasing()
    expect FaultMemory.open(small).counts(:critical) == [(1, 1)]
  }
}

test "a flush saves everything, even during an erase" {
  var memory = FaultMemory.open(small)
  for priority in Priority.all { memory.report_codes(priority, 1) }
  memory.tick()
  expect Rig.is_erasing()

  memory.flush()
  expect memory.plan().waiting == counts(0, 0, 0) and not Rig.is_erasing()
  next = restart()
  expect Priority.all.all(priority => next.counts(priority) == [(0, 1)])
}

test "a flush gives lesser records erased space again, unless their sectors are worn out" {
  var memory = start()
  for is_worn in [false, true] {
    while not memory.needs_flush() {
      memory.report(:info, 1)
      memory.run(20)
    }

    memory.report(:info, 1)
    if is_worn {
      for sector in 4..6 { Rig.wear_out_sector(sector) }
      expect memory.flush() fails WornOut {}
    } else {
      memory.flush()
    }

    expect memory.needs_flush() == is_worn and memory.plan().planned.info == u16(is_worn)
  }
}

test "clearing a priority makes room in it, and leaves the others alone" {
  cleared = each(Priority.all)
  var memory = start()
  for priority in Priority.all { memory.report_codes(priority, 4) }
  memory.flush()

  memory.clear(cleared)
  memory.report(cleared, 9)
  _ = memory.power_failing()

  next = restart()
  for priority in Priority.all {
    expect next.counts(priority)
      == if priority == cleared { [(9, 1)] } else { [(0, 1), (1, 1), (2, 1), (3, 1)] }
  }
}

test "a clear that's cut short keeps all of the records or none" {
  var memory = start()
  memory.report_codes(:warning, 4)
  memory.flush()

  Rig.lose_supply(each(0..14) * 50)
  is_cleared = {
    memory.clear(:warning)
    true
  } catch _ {
    false
  }

  left = restart().records(:warning).size
  expect left == 0 or (left == 4 and not is_cleared)
}

test "a startup whose first write is torn doesn't spoil the next one" {
  with Flash, Rig = SimulatedFlash.new(chip, u64(each(0..12))) {
    var memory = start()
    memory.report(:critical, 1)
    _ = memory.power_failing()

    Rig.lose_supply(50)
    _ = FaultMemory.open(small)
    memory = restart()
    memory.report(:critical, 1)
    _ = memory.power_failing()
    expect restart().counts(:critical) == [(1, 2)]
  }
}

test "each failure says what's wrong" {
  needed = SizeNeeded { priority: :info, bytes: 640 }
  expect "{OpenError.sector_too_small(needed)}" == "that many info codes need a sector_size of 640"
  expect "{OpenError.reserve_too_large(:info)}" == "the info reserve is larger than its codes"
  expect "{Refusal.table_full}" == "there's no room for another fault code at this priority"
  expect "{WornOut {}}" == "the flash has failed too many writes or erases"
}

// No run could count this far, but a tool that prepares the flash could write it.
test "a sector with the last generation keeps its records, as one with no spare left does" {
  layout = slot.Layout { sector_size: 1024, first_sector: 0, sectors: 2 }
  Flash.write(0, slot.encode(:seal(slot.Seal { generation: u64.max_value(), layout })))
  Flash.write(32, slot.encode(:record(Record { code: 7, count: 3, snapshot: [0; 16] })))

  var memory = start()
  expect memory.report(:critical, 7) fails :no_erased_space
  expect restart().counts(:critical) == [(7, 3)]
}

fn largest_config() -> Config {
  allotment = Allotment { codes: 8189, hold_ticks: 10 }
  lesser_allotment = Allotment { ..allotment, codes: 16_383 }
  Config {
    sector_size: 1 << 20,
    budget: Budget { capacitor_us: 4_200_000, write_us: 100, erase_wait_us: 500 },
    priorities: ByPriority {
      critical: allotment,
      warning: lesser_allotment,
      info: lesser_allotment,
    },
  }
}

test "the largest sectors and tables are saved and found again" {
  largest = largest_config()
  with Flash, Rig = SimulatedFlash.new(Chip { ..chip, sector_size: 1 << 20 }) {
    var memory = start(largest)
    for priority in Priority.all {
      memory.report_codes(priority, largest.priorities.get(priority).codes)
    }

    Rig.lose_supply(largest.budget.capacitor_us)
    progress = memory.power_failing().progress
    expect progress.saved == counts(8189, 16_383, 16_383)

    next = restart(largest)
    expect next.last_shutdown == :finished(progress)
    for priority in Priority.all {
      codes = largest.priorities.get(priority).codes
      expect next.counts(priority) == List.filled_by(codes, code => (u32(code), u32(1)))
    }
  }
}

test "the largest tables are kept when their codes are lowered to one" {
  var largest = largest_config()
  with Flash, Rig = SimulatedFlash.new(Chip { ..chip, sector_size: 1 << 20 }) {
    var memory = start(largest)
    sizes = Priority.all.map(priority => Int(largest.priorities.get(priority).codes))
    for at, priority in Priority.all {
      memory.report_codes(priority, sizes[at])
      largest.priorities.get(priority).codes = 1
    }

    memory.flush()
    memory = restart(largest)
    memory.flush()
    for at, priority in Priority.all { memory.report_codes(priority, sizes[at]) }
    _ = memory.power_failing()

    next = restart(largest)
    for at, priority in Priority.all {
      expect next.counts(priority) == List.filled_by(sizes[at], code => (u32(code), u32(2)))
    }
  }
}

// Each plan has time for 9,996 records, and the third dip has to move the critical ones.
test "the largest tables go through dips, which save the lesser records a part at a time" {
  var largest = largest_config()
  largest.budget.capacitor_us = 1_000_000
  with Flash, Rig = SimulatedFlash.new(Chip { ..chip, sector_size: 1 << 20 }) {
    var memory = start(largest)
    for priority in [Priority.warning, :info] { memory.report_codes(priority, 16_383) }
    for dips in 1..=3 {
      memory.report_codes(:critical, 8189)
      halted = memory.power_failing()
      writes = Rig.writes()
      memory = halted.carry_on()
      expect Rig.writes() - writes == if dips == 3 { 8189 + 2 } else { 1 }
      expect memory.plan().waiting == counts(0, u16(16_383 - dips * (9996 - 8189)), 16_383)
    }

    for _ in 0..3 { memory = memory.power_failing().carry_on() }
    next = restart(largest)
    for (priority, codes, count) in [
      (Priority.critical, 8189, 3),
      (:warning, 16_383, 1),
      (:info, 16_383, 1),
    ] {
      expect next.counts(priority) == List.filled_by(codes, code => (u32(code), u32(count)))
    }
  }
}

// Without ticks, nothing makes more.
fn FaultMemory.use_up_erased_space(edit self) {
  for n in 0..1000 {
    @report(:critical, u32(n % 4)) catch :no_erased_space { return }
  }

  panic("it never ran out")
}

test "one worn slot, just as erased space runs out, doesn't stop the critical records" {
  // The plan has time for two records, and none during an erase.
  var memory = start(Config { ..small, budget: Budget { ..small.budget, capacitor_us: 600 } })
  memory.use_up_erased_space()
  memory.tick()  // This begins a move, which the flush gives up.
  Rig.wear_out_slot(Int(memory.areas.critical.log.next_slot()) * 32)
  memory.flush() catch _ {}

  memory.run(100)
  expect memory.plan().waiting.critical == 0
  expect memory.report_codes(:critical, 4) succeeds
  expect memory.flush() succeeds
}
