// The calls keep to their times, and the plan to the capacitor, with a driver that's slow.

import faultmem { Budget, Config, FaultMemory }
import faultmem/flash { Flash }
import faultmem/simulated { Chip, Rig, SimulatedFlash }
import ./controller {
  chip, codes_from, config, full_capacitor_us, repeats, report_all, restart, start,
}

// The times that it adds to the chip's own.
type SlowDriver { start_us: Size }

SlowDriver is Flash {
  forward read, write, pause_erase, poll_erase

  fn start_erase(self, sector: Size) {
    Rig.wait(@start_us)
    Flash.start_erase(sector)
  }
}

// The ticks complete a move, so the last report finds a backlog that's one too large for the erase.
test "a report that has to write twice leaves the plan its time, though an erase is slow to start" {
  is_worn = each(false, true)
  var settings = config
  settings.priorities.critical.codes = 17
  with Flash, Rig = SimulatedFlash.new(chip), Flash = SlowDriver { start_us: 200 } {
    var memory = start(settings)
    report_all(edit memory, :critical, codes_from(1, 17))
    memory.flush()
    for _ in 0..72 { report_all(edit memory, :critical, codes_from(1, 17)) }
    for _ in 0..19 { memory.tick() }
    report_all(edit memory, :critical, codes_from(1, 16))
    if is_worn { Rig.wear_out_slot(4896) }

    Rig.lose_supply(full_capacitor_us)
    start_us = Rig.now_us()
    memory.report(:critical, 17)
    took_us = Rig.now_us() - start_us
    _ = memory.power_failing()

    next = restart(settings)
    expect repeats(next, :critical) == List.filled(17, 74)
    expect is_worn or next.last_shutdown is :finished(_)
    expect took_us <= 430
  }
}

test "a tick's poll leaves the plan its time, on a simulated chip with fast writes" {
  settings = Config {
    ..config,
    budget: Budget { capacitor_us: 48, write_us: 2, erase_wait_us: 30 },
  }

  with Flash, Rig = SimulatedFlash.new(Chip { ..chip, write_us: 2 }) {
    var memory = FaultMemory.open(settings)
    memory.tick()
    report_all(edit memory, :critical, codes_from(1, 5))
    expect Rig.is_erasing()

    Rig.lose_supply(48)
    memory.tick()
    _ = memory.power_failing()

    next = restart(settings)
    expect repeats(next, :critical) == [1, 1, 1, 1, 1] and next.last_shutdown is :finished(_)
  }
}
