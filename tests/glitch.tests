// One write fails in a run, and no accepted critical record may be lost for it.

import faultmem { FaultMemory }
import random
import faultmem/flash { Flash, SlotBytes, slot_size }
import faultmem/simulated { Rig, SimulatedFlash }
import ./controller { chip, config, dip, repeats, restart, run_plan }
import ./settings { draw_settings, write_us }

// The plan's writes are two notes and 16 records, in the slots after the seal.
test "a full plan saves every critical record, whichever one of its slots is worn" {
  with Flash, Rig = SimulatedFlash.new(chip) {
    var memory = FaultMemory.open(config)
    memory.flush()
    for code in 1..=16 { memory.report(:critical, u32(code)) }
    expect memory.plan().waiting.critical == 16

    Rig.wear_out_slot(each(1..=18) * slot_size)
    run_plan(memory)
    expect repeats(restart(), :critical) == List.filled(16, 1)
  }
}

// Spoils the write that comes after this many others.
type Glitch { writes_before: Int, leaves_a_trace: Bool }

Glitch is Flash {
  forward read, start_erase, pause_erase, poll_erase

  fn write(edit self, address: Size, bytes: SlotBytes) {
    if @writes_before != 0 {
      Flash.write(address, bytes)
    } else if @leaves_a_trace {
      Flash.write(address, [0; slot_size])
    } else {
      Rig.wait(write_us)
    }

    @writes_before -= 1
  }
}

// Returns how many writes the run made. Reports outnumber ticks, so the plan is usually full.
fn expect_nothing_lost(seed: u64, take glitch: Glitch, has_dips: Bool) -> Int {
  var rng = random.new(seed)
  (settings, drawn_chip) = draw_settings(edit rng)
  codes = settings.priorities.critical.codes
  with Flash, Rig = SimulatedFlash.new(drawn_chip, seed), Flash = edit glitch {
    var memory = FaultMemory.open(settings)
    for _ in 0..rng.below(120) {
      match rng.below(20) {
        0..=3 => memory.tick()
        4 => Rig.wait(rng.below(3000))
        5 => memory.report(:warning, 0)
        6 if has_dips => memory = dip(memory)
        else => memory.report(:critical, u32(rng.below(codes))) catch _ {}
      }
    }

    // Two writes' time has gone on the call that was under way.
    accepted = copy memory.records(:critical)
    Rig.lose_supply(max(Int(settings.budget.capacitor_us) - 2 * write_us, 0))
    _ = memory.power_failing()
    writes = Rig.writes()

    expect restart(settings).records(:critical) == accepted
    writes
  }
}

fn fail_each_write(seed: u64, has_dips: Bool) {
  writes = expect_nothing_lost(seed, Glitch { writes_before: -1, leaves_a_trace: false }, has_dips)
  for writes_before in 0..writes {
    _ = expect_nothing_lost(seed, Glitch { writes_before, leaves_a_trace: seed % 2 == 0 }, has_dips)
  }
}

test "whichever write of a run fails, the next startup has every accepted count" (seed: u64) {
  set_time_limit(120s)
  fail_each_write(seed, has_dips: false)
}

test "whichever write of a run with dips fails, no accepted count is lost either" (seed: u64) {
  set_time_limit(120s)
  fail_each_write(seed, has_dips: true)
}
