// Faults that fit the plan aren't refused on sound flash, if the chip can't suspend an erase.

import faultmem { Config, FaultMemory }
import random
import faultmem/flash { Flash }
import faultmem/simulated { Chip, Rig, SimulatedFlash }
import ./controller { chip, codes_from, config, dip, repeats, restart, run_cycles, run_plan }
import ./settings { draw_settings, write_us }

// Either 35 or 71 of these leave the sector one slot short of a move, and its spare not yet erased.
type ShortRun = restart | dip

test "however short the holding period, 16 faults are accepted in a sector that's nearly full" {
  (hold_ticks, runs, short_run) = (each(u32(0), 1), each(35, 71), each(ShortRun.all))
  var settings = config
  settings.budget.erase_wait_us = 2500
  settings.priorities.critical.hold_ticks = hold_ticks
  with Flash, Rig = SimulatedFlash.new(Chip { ..chip, erase_us: 2500, suspend_us: none }) {
    var memory = FaultMemory.open(settings)
    for _ in 0..runs {
      if short_run == :dip {
        memory = dip(memory)
      } else {
        memory.tick()
        run_plan(memory)
        memory = restart(settings)
      }
    }

    run_cycles(edit memory, 100, critical: codes_from(1, 16))
    run_plan(memory)
    expect repeats(restart(settings), :critical) == List.filled(16, 100)
  }
}

// Reports any of the faults, in any order, with few ticks between them or many.
fn storm(edit memory: FaultMemory, faults: Int, edit rng: random.Rng) {
  var codes = codes_from(1, faults)
  (ticks_in_ten, wait_us) = (rng.below(10), [0, 300, 1000, 5000][rng.below(4)])
  for _ in 0..rng.below(2 * faults + 8) {
    if rng.below(2) == 0 { rng.shuffle(edit codes) }
    for code in codes {
      expect memory.report(:critical, u32(code)) succeeds
      if rng.below(10) < ticks_in_ten - 5 { memory.tick() }
    }

    if ticks_in_ten > 0 { memory.tick() }
    Rig.wait(wait_us)
  }
}

// Each of these takes a few slots, so the next storm finds the sector at another fill.
fn interlude(take memory: FaultMemory, settings: Config, edit rng: random.Rng) -> FaultMemory {
  match rng.below(20) {
    0 => memory.flush()
    1 => _ = memory.end_drive()
    2 => return restart(settings)
    3 => memory.tick()
    4..=7 => memory.report(:critical, 1)
    8..=11 => {
      run_plan(memory, settings.budget.capacitor_us)
      return restart(settings)
    }
    else => return dip(memory)
  }

  memory
}

test "no fault that fits the plan is refused, at any holding period or fill of the sector" (
  seed: u64,
) {
  set_time_limit(120s)
  var rng = random.new(seed)
  var (settings, drawn_chip) = draw_settings(edit rng)
  codes = Int(settings.priorities.critical.codes)
  faults = if rng.below(4) > 0 { codes } else { 1 + rng.below(codes) }
  settings.priorities.critical.hold_ticks = u32([0, 1, 2, 3, rng.below(40), 1000][rng.below(6)])
  settings.budget.capacitor_us = u32((faults + 4 + rng.below(2) * rng.below(8)) * write_us)

  // The plan has time for any number of them during an erase, from none to all.
  erase_us = u32(1 + rng.below(Int(settings.budget.capacitor_us)))
  settings.budget.erase_wait_us = erase_us
  with Flash, Rig = SimulatedFlash.new(Chip { ..drawn_chip, erase_us, suspend_us: none }) {
    var memory = FaultMemory.open(settings)
    for _ in 0..40 {
      // An update may leave more records than codes.
      if memory.records(:critical).size == faults and rng.below(40) == 0 {
        memory.flush()
        settings.priorities.critical.codes = u16(1 + rng.below(codes))
        memory = restart(settings)
      }

      for _ in 0..rng.below(settings.sector_size / 64) {
        memory = interlude(memory, settings, edit rng)
      }

      storm(edit memory, faults, edit rng)
    }
  }
}
