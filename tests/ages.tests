// Ending a drive ages the records, and what that costs.

import faultmem { Config, FaultMemory, Priority, WornOut }
import random
import faultmem/flash { Flash, slot_size }
import faultmem/simulated { Chip, Rig, SimulatedFlash }
import ./controller {
  after_a_saved_round, chip, codes_from, config, counts, does_succeed, listed, report_all, restart,
  round, run_plan, start,
}
import ./model { after_a_drive }
import ./settings { draw_settings, redraw_retention }

with Flash, Rig = SimulatedFlash.new(chip)

fn have_age(memory: FaultMemory, age: Int) -> Bool {
  Priority.all.all(priority => memory.records(priority).all(record => record.age == age))
}

test "an end saves what's waiting and ages it, and a report renews only its own record" {
  priority = each(Priority.all)
  var memory = start()
  report_all(edit memory, priority, [1, 2])
  _ = memory.end_drive()
  expect memory.plan().waiting == counts(0, 0, 0)
  expect listed(memory, priority) == "1:1/1 2:1/1"

  report_all(edit memory, priority, [2, 2])
  expect listed(memory, priority) == "1:1/1 2:3/0"
  _ = memory.end_drive()
  expect listed(restart(), priority) == "1:1/2 2:3/1"
}

test "a refused report doesn't renew an age" {
  var memory =
    start(Config { ..config, budget: faultmem.Budget { ..config.budget, capacitor_us: 0 } })
  memory.report(:critical, 1)
  _ = memory.end_drive()
  Rig.wear_out_slot(3 * slot_size)
  expect memory.report(:critical, 1) fails :write_failed
  expect listed(memory, :critical) == "1:1/1" and listed(restart(), :critical) == "1:1/1"
}

test "an end costs one write at each priority that has records, beyond a flush's" {
  lesser_codes = each(0, 8)
  var memory = after_a_saved_round(lesser_codes)
  round(edit memory, lesser_codes)
  (writes, erases) = (Rig.writes(), Rig.erases_by_sector())
  _ = memory.end_drive()
  expect Rig.writes() - writes == 1 + 2 * lesser_codes + if lesser_codes > 0 { 3 } else { 1 }
  expect Rig.erases_by_sector() == erases
}

test "a thousand drives with full tables wear the flash little, and don't slow a startup" {
  set_time_limit(120s)
  var memory = start()
  report_all(edit memory, :critical, codes_from(1, 16))
  report_all(edit memory, :warning, codes_from(1, 32))
  report_all(edit memory, :info, codes_from(1, 32))
  for drive in 1..=1000 {
    _ = memory.end_drive()
    run_plan(memory)
    start_us = Rig.now_us()
    memory = restart()
    expect have_age(memory, min(drive, 255))

    // At most, it moves the critical records to a sector that's already erased.
    expect Rig.now_us() - start_us <= 18 * chip.write_us
  }

  for priority in Priority.all {
    expect memory.records(priority).map(record => Int(record.count))
      == List.filled(config.priorities.get(priority).codes, 1)
  }

  expect Rig.writes() <= 10_000 and Rig.erases_by_sector().sum() <= 150
}

test "in the smallest sectors, with full tables, each end leaves erased space" {
  var settings = Config { ..config, sector_size: 74 * slot_size }
  settings.priorities.warning.codes = 36
  with Flash, Rig =
      SimulatedFlash.new(Chip { ..chip, sector_size: 74 * slot_size, erase_us: 500 }) {
    var memory = start(settings)
    report_all(edit memory, :critical, codes_from(1, 16))
    report_all(edit memory, :warning, codes_from(1, 36))
    for _ in 0..100 {
      _ = memory.end_drive()
      expect not memory.needs_flush()
    }

    expect have_age(restart(settings), 100)
  }
}

test "an end gets past worn slots, even all that its sector has left" {
  var memory = after_a_saved_round(lesser_codes: 1)
  for slot in 2..each(3, 128) {
    for sector in [0, 2, 4] {
      Rig.wear_out_slot(sector * chip.sector_size + slot * slot_size)
    }
  }

  _ = memory.end_drive()
  expect not memory.needs_flush() and have_age(memory, 1) and have_age(restart(), 1)
}

test "with no critical sector to move to, only the lesser records age, and no code is cleared" {
  Rig.wear_out_sector(1)
  var memory = start(is_spare_worn: true)
  memory.report(:critical, 1)
  memory.report(:warning, 1)
  expect memory.flush() fails WornOut {}
  memory = restart()

  expect memory.end_drive() fails WornOut {}
  expect memory.clear_code(:critical, 1) fails WornOut {}
  for _ in 0..2 {
    expect listed(memory, :critical) == "1:1/0" and listed(memory, :warning) == "1:1/1"
    memory = restart()
  }
}

test "with no sector to move to, ends go on until only the plan's slots are left" {
  with Flash, Rig = SimulatedFlash.new(Chip { ..chip, erase_us: 500 }) {
    // The critical spare either won't erase, which fails every end, or won't take its seal.
    is_spare_worn = each(false, true)
    if is_spare_worn { Rig.wear_out_sector(1) } else { Rig.wear_out_slot(chip.sector_size) }
    Rig.wear_out_sector(3)
    var memory = after_a_saved_round(lesser_codes: 1, is_spare_worn)

    // A flush fails once a lesser sector is down to 63 slots, of the 126 that are left here.
    for drive in 1..=130 {
      is_done = does_succeed(() => { _ = memory.end_drive() })
      expect is_done == (drive <= 63 and not is_spare_worn)
        and memory.needs_flush() == is_spare_worn
    }

    expect Priority.all.map(priority => listed(memory, priority))
      == ["1:1/121", "1:1/93", "1:1/130"]
    memory.report(:critical, 2)
    report_all(edit memory, :warning, codes_from(1, 15))
    expect memory.power_failing().progress.saved == counts(1, 15, 0)
    expect listed(restart(), :critical) == "1:1/121 2:1/0"
  }
}

// Returns a memory with old records and new ones, whose flash has just lost many slots.
fn worn_after_some_drives(settings: Config, sectors: Int, edit rng: random.Rng) -> FaultMemory {
  var memory = FaultMemory.open(settings)
  for _ in 0..rng.below(100) {
    priority = Priority.all[rng.below(3)]
    memory.report(priority, u32(rng.below(settings.priorities.get(priority).codes))) catch _ {}
    if rng.below(10) == 0 { _ = memory.end_drive() }
  }

  if rng.below(2) == 0 { memory = restart(settings) }
  slots = sectors * settings.sector_size / slot_size
  for _ in 0..rng.below(slots) { Rig.wear_out_slot(rng.below(slots) * slot_size) }
  memory
}

test "an end fails if a flush would or a priority is left as it was, and not otherwise" (
  seed: u64,
) {
  set_time_limit(120s)
  var rng = random.new(seed)
  var (settings, drawn_chip) = draw_settings(edit rng)
  redraw_retention(edit settings, edit rng)

  var twin_rng = copy rng
  would_flush = with Flash, Rig = SimulatedFlash.new(drawn_chip, seed) {
    var twin = worn_after_some_drives(settings, drawn_chip.sectors, edit twin_rng)
    does_succeed(() => twin.flush())
  }

  with Flash, Rig = SimulatedFlash.new(drawn_chip, seed) {
    var memory = worn_after_some_drives(settings, drawn_chip.sectors, edit rng)
    expected = Priority.all.map(priority => {
      after_a_drive(memory.records(priority), settings.priorities.get(priority))
    })

    forgotten: faultmem.Counts? = memory.end_drive() catch _ { none }
    has_ended = Priority.all.map(priority => copy memory.records(priority)) == expected
    expect (forgotten is not none) == (would_flush and has_ended)
  }
}
