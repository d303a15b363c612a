// A controller with sectors of 32 slots, for tests that count its writes or fill its sectors.

import faultmem { Allotment, Budget, ByPriority, Config, FaultMemory }
import faultmem/simulated { Chip }
import ./controller { run_cycles }

pub const chip = Chip { sector_size: 1024, sectors: 6, write_us: 100, erase_us: 500 }

// The plan has time for six records, or for one if an erase is under way.
pub const config = Config {
  sector_size: 1024,
  budget: Budget { capacitor_us: 1000, write_us: 100, erase_wait_us: 500 },
  priorities: ByPriority {
    critical: Allotment { codes: 4, hold_ticks: 10 },
    warning: Allotment { codes: 4, hold_ticks: 20 },
    info: Allotment { codes: 4, hold_ticks: 20 },
  },
}

// Opens the memory, and leaves it to the ticks, and not a flush, to erase its spare sector.
pub fn start(settings: Config = config) -> FaultMemory {
  var memory = FaultMemory.open(settings)
  run_cycles(edit memory, 3)
  memory
}
