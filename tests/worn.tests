// Worn-out slots and sectors: what gets past them, what the caller is told when nothing can, and
// what still works then.

import faultmem { Budget, Config, FaultMemory, Record, WornOut }
import random
import faultmem/flash { Flash, slot_size }
import faultmem/simulated { Rig, SimulatedFlash }
import ../internal/slot
import ./controller {
  after_a_saved_round, chip, codes_from, config, counts, does_succeed, has_whole_rounds, listed,
  repeats, report_all, restart, round, run_cycles, run_plan, start,
}
import ./settings { draw_settings }
import ./small

with Flash, Rig = SimulatedFlash.new(chip)

test "with no critical sector to move to, a flush says so, and lesser records go on working" {
  Rig.wear_out_sector(1)
  _ = after_a_saved_round(is_spare_worn: true)
  var memory = restart()
  expect has_whole_rounds(memory, critical: 1, lesser: 1) and memory.needs_flush()

  memory.report(:warning, 1)
  expect memory.flush() fails WornOut {}
  expect memory.needs_flush()
  expect memory.report(:critical, 2) fails :no_erased_space
  expect memory.clear(:info) succeeds

  next = restart()
  expect repeats(next, :warning) == [2] + List.filled(31, 1)
  expect repeats(next, :critical) == [1] and repeats(next, :info) == []
}

// The critical sector has a seal and one record. Its last slot is kept for the waiting record.
fn with_one_good_slot_left() -> FaultMemory {
  var memory = after_a_saved_round()
  for slot in 2..chip.sector_size / slot_size - 1 { Rig.wear_out_slot(slot * slot_size) }
  round(edit memory)
  memory
}

test "a flush whose critical writes all fail moves the backlog to another sector" {
  var memory = with_one_good_slot_left()
  expect memory.flush() succeeds
  expect not memory.needs_flush()
  expect has_whole_rounds(restart(), critical: 2, lesser: 2)
}

test "if that fails too, it saves the lesser records, and leaves the backlog its slots" {
  var memory = with_one_good_slot_left()
  Rig.wear_out_slot(chip.sector_size)  // The other sector's seal
  expect memory.flush() fails WornOut {}
  expect memory.needs_flush() and memory.plan().waiting == counts(1, 0, 0)
  expect memory.clear(:info) succeeds

  run_plan(memory)
  next = restart()
  expect repeats(next, :critical) == [2] and repeats(next, :warning) == List.filled(32, 2)
  expect repeats(next, :info) == []
}

test "an end and the clearing of a code leave a backlog its slots too" {
  var memory = after_a_saved_round(lesser_codes: 2)
  for slot in 2..chip.sector_size / slot_size - 8 { Rig.wear_out_slot(slot * slot_size) }
  Rig.wear_out_slot(chip.sector_size)  // The other sector's seal
  for code in 1..=8 { memory.report(:critical, u32(code)) }

  expect memory.end_drive() fails WornOut {}
  expect memory.clear_code(:critical, 8) fails WornOut {}
  expect memory.clear_code(:warning, 1)
  expect memory.plan().waiting == counts(8, 0, 0)

  run_plan(memory)
  next = restart()
  expect listed(next, :critical) == "1:2/0 2:1/0 3:1/0 4:1/0 5:1/0 6:1/0 7:1/0 8:1/0"
  expect listed(next, :warning) == "2:1/1"
}

// Reports come much faster than ticks, and any call may fail.
fn outrun_the_ticks(edit memory: FaultMemory, codes: u16, edit rng: random.Rng) {
  for _ in 0..rng.below(600) {
    match rng.below(200) {
      0 => memory.flush() catch _ {}
      1..=4 => memory.tick()
      else => memory.report(:critical, u32(rng.below(codes))) catch _ {}
    }
  }
}

test "after any storm, ticks get past three worn slots in each sector" (seed: u64) {
  set_time_limit(120s)
  var rng = random.new(seed)
  (settings, drawn_chip) = draw_settings(edit rng)
  critical = settings.priorities.critical
  with Flash, Rig = SimulatedFlash.new(drawn_chip, seed) {
    // They're among the last slots, which the backlog is counting on.
    for sector in 1..=Int(critical.sectors) {
      for _ in 0..3 {
        from_end = 1 + rng.below(critical.codes + 5)
        Rig.wear_out_slot(sector * drawn_chip.sector_size - from_end * slot_size)
      }
    }

    var memory = FaultMemory.open(settings)
    for _ in 0..8 {
      outrun_the_ticks(edit memory, critical.codes, edit rng)

      // This is time enough for a holding period, two moves and their erases.
      run_cycles(edit memory, 200)
      expect memory.plan().waiting.critical == 0
      expect memory.report(:critical, 0) succeeds
    }
  }
}

test "worn-out lesser sectors keep their records, and don't stop critical ones" {
  with Flash, Rig = SimulatedFlash.new(small.chip) {
    var memory = small.start()
    memory.report(:warning, 1)
    run_cycles(edit memory, 20)
    for sector in 2..6 { Rig.wear_out_sector(sector) }

    memory = restart(small.config)
    expect memory.flush() fails WornOut {}
    memory.report(:warning, 1)
    memory.report(:critical, 2)
    run_cycles(edit memory, 30)
    memory = restart(small.config)
    expect listed(memory, :warning) == "1:1/0" and listed(memory, :critical) == "2:1/0"
  }
}

// No run could count this far, but a tool that prepares the flash could write it.
test "a sector with the last generation keeps its records, as one with no spare left does" {
  with Flash, Rig = SimulatedFlash.new(small.chip) {
    layout = slot.Layout { sector_size: 1024, first_sector: 0, sectors: 2 }
    Flash.write(0, slot.encode(:seal(slot.Seal { generation: u64.max_value(), layout })))
    Flash.write(32, slot.encode(:record(Record { code: 7, count: 3, snapshot: [0; 16] })))

    var memory = small.start()
    expect memory.report(:critical, 7) fails :no_erased_space
    expect listed(restart(small.config), :critical) == "7:3/0"
  }
}

// Without ticks, nothing makes more.
fn use_up_erased_space(edit memory: FaultMemory) {
  for n in 0..1000 {
    memory.report(:critical, u32(n % 4)) catch :no_erased_space { return }
  }

  panic("it never ran out")
}

test "one worn slot, just as erased space runs out, doesn't stop the critical records" {
  with Flash, Rig = SimulatedFlash.new(small.chip) {
    // The plan has time for two records, and none during an erase.
    var memory = small.start(Config {
      ..small.config,
      budget: Budget { ..small.config.budget, capacitor_us: 600 },
    })

    use_up_erased_space(edit memory)
    memory.tick()  // This begins a move, which the flush gives up.
    last_slot = Flash.write.calls.last()?.args.address else panic("it has written")
    Rig.wear_out_slot(last_slot + 32)
    memory.flush() catch _ {}

    run_cycles(edit memory, 100)
    expect memory.plan().waiting.critical == 0
    expect report_all(edit memory, :critical, [0, 1, 2, 3]) succeeds
    expect memory.flush() succeeds
  }
}

test "at the most lesser codes that a sector allows, one worn slot rules that sector out" {
  (codes, left_waiting) = each((63, 62), (62, 0))
  var settings = config
  settings.priorities.warning.codes = u16(codes)
  var memory = start(settings)
  Rig.wear_out_slot(3 * chip.sector_size + 5 * slot_size)
  report_all(edit memory, :warning, codes_from(1, codes))
  memory.flush()
  expect memory.plan().waiting == counts(0, 0, 0)

  report_all(edit memory, :warning, codes_from(1, codes))
  expect does_succeed(() => memory.flush()) == (left_waiting == 0)
  expect memory.plan().waiting == counts(0, u16(left_waiting), 0)
}
