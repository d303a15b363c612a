// How long a startup takes, and what it leaves to the next flush.

import faultmem { FaultMemory, Progress }
import faultmem/flash { Flash, SlotBytes }
import faultmem/simulated { Chip, Rig, SimulatedFlash }
import ./controller {
  after_a_saved_round, chip, config, counts, has_whole_rounds, listed, repeats, restart, round,
  run_cycles, run_plan, start,
}
import ./small

with Flash, Rig = SimulatedFlash.new(chip)

fn timed_restart() -> (FaultMemory, Int) {
  start_us = Rig.now_us()
  memory = restart()
  (memory, Rig.now_us() - start_us)
}

test "a startup after a reset spends no time on lesser records" {
  twin_us = with Flash, Rig = SimulatedFlash.new(chip) {
    _ = after_a_saved_round(lesser_codes: 0)
    timed_restart().1
  }

  _ = after_a_saved_round()
  (writes, erases) = (Flash.write.calls.size, Rig.erases_by_sector())
  (memory, took_us) = timed_restart()
  expect memory.last_shutdown == :no_plan and has_whole_rounds(memory, critical: 1, lesser: 1)
  expect took_us <= 46_000 and took_us == twin_us
  expect Flash.write.calls[writes..].all(call => call.args.address < 2 * chip.sector_size)
  expect Rig.erases_by_sector()[2..] == erases[2..]
  expect memory.needs_flush()
}

test "after a reset, lesser reports are held, but the plan has no room for them" {
  _ = after_a_saved_round()
  var memory = restart()
  round(edit memory)
  run_plan(memory)

  next = restart()
  only_critical = counts(1, 0, 0)
  expect next.last_shutdown == :finished(Progress {
    waiting: counts(1, 32, 32),
    planned: only_critical,
    saved: only_critical,
  })

  expect has_whole_rounds(next, critical: 2, lesser: 1) and next.needs_flush()
}

test "after a reset, a flush saves the lesser reports that were held" {
  _ = after_a_saved_round()
  var memory = restart()
  round(edit memory)
  memory.flush()
  expect not memory.needs_flush()
  run_plan(memory)
  expect has_whole_rounds(restart(), critical: 2, lesser: 2)
}

test "startups stay short as plans fill the lesser sectors, and say when a flush is needed" {
  var memory = after_a_saved_round()
  var was_flush_needed = false
  for _ in 0..8 {
    round(edit memory)
    run_plan(memory)
    (next, took_us) = timed_restart()
    expect took_us == 200
    expect next.last_shutdown is :finished(progress)
      and (progress.saved.warning == 15 or was_flush_needed)
    was_flush_needed = next.needs_flush()
    memory = next
  }

  expect repeats(memory, :critical) == [9]
}

// With lesser records, the capacitor dies among the warnings. Without them, the plan finishes.
fn run_until_a_weak_capacitor_dies(lesser_codes: Int, is_spare_worn: Bool = false) {
  var memory = after_a_saved_round(lesser_codes, is_spare_worn)
  round(edit memory, lesser_codes)
  run_plan(memory, capacitor_us: 1100)
}

test "a capacitor that dies among the lesser records doesn't slow the next startup" {
  lesser_codes = each(0, 32)
  run_until_a_weak_capacitor_dies(lesser_codes)
  erases = Rig.erases_by_sector()
  (memory, took_us) = timed_restart()
  expect took_us == 200 and Rig.erases_by_sector() == erases
  expect repeats(memory, :critical) == [2]
}

test "a capacitor that dies among the lesser records is told as that" {
  run_until_a_weak_capacitor_dies(lesser_codes: 32)
  memory = restart()
  warnings = u16(repeats(memory, :warning).count(count => count == 2))
  expect warnings > 0
  expect memory.last_shutdown == :cut_short(Progress {
    waiting: counts(1, 32, 32),
    planned: counts(1, 15, 0),
    saved: counts(1, warnings, 0),
  })
}

test "a capacitor that dies among the lesser records gets no critical report refused" {
  Rig.wear_out_sector(1)
  run_until_a_weak_capacitor_dies(lesser_codes: each(0, 32), is_spare_worn: true)
  var memory = restart()
  expect memory.report(:critical, 2) succeeds
}

// With these seeds, the chip tears that write by leaving a single bit at 1.
test "lesser records don't decide whether a second note that's cut short is whole" {
  seed = u64(each(65, 67, 81))
  times_us = [0, 32].map(lesser_codes => with Flash, Rig = SimulatedFlash.new(chip, seed) {
    var memory = after_a_saved_round(lesser_codes)
    round(edit memory, lesser_codes)
    run_plan(memory, capacitor_us: 500)
    timed_restart().1
  })

  expect times_us[0] == times_us[1]
}

test "a startup after a finished plan erases nothing" {
  with Flash, Rig = SimulatedFlash.new(small.chip) {
    _ = small.start().power_failing()
    before = Rig.erases_by_sector()
    for _ in 0..4 {
      var memory = restart(small.config)
      memory.report(:critical, 1)
      run_cycles(edit memory, 3)
      _ = memory.power_failing()
    }

    expect Rig.erases_by_sector() == before and listed(restart(small.config), :critical) == "1:4/0"
  }
}

test "the memory can be opened again if the supply recovers during a suspended erase" {
  with Flash, Rig = SimulatedFlash.new(Chip { ..small.chip, erase_us: 9000, suspend_us: 50 }) {
    var memory = small.start()
    memory.report(:critical, 1)
    _ = memory.power_failing()
    expect Rig.is_erasing()
    expect listed(FaultMemory.open(small.config), :critical) == "1:1/0"
  }
}

test "a startup whose first write is torn doesn't spoil the next one" {
  with Flash, Rig = SimulatedFlash.new(small.chip, u64(each(0..12))) {
    var memory = small.start()
    memory.report(:critical, 1)
    _ = memory.power_failing()

    Rig.lose_supply(50)
    _ = FaultMemory.open(small.config)
    memory = restart(small.config)
    memory.report(:critical, 1)
    _ = memory.power_failing()
    expect listed(restart(small.config), :critical) == "1:2/0"
  }
}

test "if the chip kept its power, a startup first waits out its erase" {
  has_plan = each(false, true)
  var memory = FaultMemory.open(config)
  memory.tick()
  expect Rig.is_erasing()
  if has_plan { _ = memory.power_failing() }

  start_us = Rig.now_us()
  next = FaultMemory.open(config)
  expect Rig.now_us() - start_us == if has_plan { 45_170 } else { 90_200 }
  expect if has_plan { next.last_shutdown is :finished(_) } else { next.last_shutdown == :no_plan }
}

// One bit of the slot at address 0 reads as 1 and not 0, until its sector is erased.
type Decay { is_erased: Bool = false }

Decay is Flash {
  forward write, pause_erase, poll_erase

  fn read(self, address: Size) -> SlotBytes {
    var bytes = Flash.read(address)
    if address == 0 and not @is_erased { bytes[0] |= 2 }
    bytes
  }

  fn start_erase(edit self, sector: Size) {
    if sector == 0 { @is_erased = true }
    Flash.start_erase(sector)
  }
}

test "a first start that finds lesser records keeps them, and leaves their sectors alone" {
  var memory = start()
  memory.report(:critical, 1)
  memory.report(:warning, 1)
  memory.flush()

  (writes, erases) = (Flash.write.calls.size, Rig.erases_by_sector())
  next = with Flash = Decay {} { restart() }
  expect next.last_shutdown == :first_start and next.needs_flush()
  expect listed(next, :critical) == "" and listed(next, :warning) == "1:1/0"
  expect Flash.write.calls[writes..].all(call => call.args.address < 2 * chip.sector_size)
  expect Rig.erases_by_sector()[2..] == erases[2..]
}
