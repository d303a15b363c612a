// Faults that fit the plan aren't refused on sound flash, if the chip can't suspend an erase.

import faultmem { Config, FaultMemory }
import faultmem/flash { Flash }
import faultmem/simulated { Chip, Rig, SimulatedFlash }
import ./controller { chip, codes_from, config, dip, repeats, report_all, restart, run_plan }

// Either 35 or 71 of these leave the sector one slot short of a move, and its spare not yet erased.
type ShortRun = restart | dip

test "however short the holding period, 16 faults are accepted in a sector that's nearly full" {
  (hold_ticks, runs, short_run) = (each(u32(0), 1), each(35, 71), each(ShortRun.all))
  var settings = config
  settings.budget.erase_wait_us = 2500
  settings.priorities.critical.hold_ticks = hold_ticks
  with Flash, Rig = SimulatedFlash.new(Chip { ..chip, erase_us: 2500, suspend_us: none }) {
    var memory = FaultMemory.open(settings)
    for _ in 0..runs {
      if short_run == :dip {
        memory = dip(memory)
      } else {
        memory.tick()
        run_plan(memory)
        memory = restart(settings)
      }
    }

    for _ in 0..100 {
      report_all(edit memory, :critical, codes_from(1, 16))
      memory.tick()
      Rig.wait(1000)
    }

    run_plan(memory)
    expect repeats(restart(settings), :critical) == List.filled(16, 100)
  }
}
