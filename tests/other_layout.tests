// An update lays the flash out differently.

import faultmem { Config, FaultMemory }
import faultmem/flash { Flash }
import faultmem/simulated { Chip, Rig, SimulatedFlash }
import ./controller { chip, config, listed, restart, run_plan, start }

// It makes each of its sectors from this many of the chip's.
type Grouping { sectors: Size }

Grouping is Flash {
  forward read, write, pause_erase, poll_erase

  fn start_erase(self, sector: Size) {
    for part in 0..@sectors {
      while Flash.poll_erase() == :busy {}
      Flash.start_erase(sector * @sectors + part)
    }
  }
}

// The second run has moved to sector 1 and erased sector 0, so no large sector begins with a seal.
test "a much larger sector size is refused, and changes nothing" {
  with Flash, Rig = SimulatedFlash.new(Chip { ..chip, sectors: 48 }) {
    var memory = start()
    memory.report(:critical, 1)
    memory.report(:warning, 1)
    memory.flush()
    memory = restart()
    memory.flush()
    run_plan(memory)

    before = (Rig.writes(), Rig.erases_by_sector())
    with Flash = Grouping { sectors: 8 } {
      expect restart(Config { ..config, sector_size: 32_768 }) fails :other_layout
    }

    expect (Rig.writes(), Rig.erases_by_sector()) == before
    next = restart()
    expect next.last_shutdown is :finished(_)
    expect listed(next, :critical) == "1:1/0" and listed(next, :warning) == "1:1/0"
  }
}
