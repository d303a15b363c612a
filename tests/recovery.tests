// Drives a controller out of erased space, past a few worn slots, and expects it to recover.

import faultmem { FaultMemory }
import random
import faultmem/flash { Flash, slot_size }
import faultmem/simulated { Rig, SimulatedFlash }
import ./controller { run_cycles }
import ./settings { draw_settings }

// Reports come much faster than ticks, and any call may fail.
fn storm(edit memory: FaultMemory, codes: u16, edit rng: random.Rng) {
  for _ in 0..rng.below(600) {
    match rng.below(200) {
      0 => memory.flush() catch _ {}
      1..=4 => memory.tick()
      else => memory.report(:critical, u32(rng.below(codes))) catch _ {}
    }
  }
}

test "after any storm, ticks get past three worn slots in each sector" (seed: u64) {
  set_time_limit(120s)
  var rng = random.new(seed)
  (config, chip) = draw_settings(edit rng)
  critical = config.priorities.critical
  with Flash, Rig = SimulatedFlash.new(chip, seed) {
    // They're among the last slots, which the backlog is counting on.
    for sector in 1..=Int(critical.sectors) {
      for _ in 0..3 {
        from_end = 1 + rng.below(critical.codes + 5)
        Rig.wear_out_slot(sector * chip.sector_size - from_end * slot_size)
      }
    }

    var memory = FaultMemory.open(config)
    for _ in 0..8 {
      storm(edit memory, critical.codes, edit rng)

      // This is time enough for a holding period, two moves and their erases.
      run_cycles(edit memory, 200)
      expect memory.plan().waiting.critical == 0
      expect memory.report(:critical, 0) succeeds
    }
  }
}
