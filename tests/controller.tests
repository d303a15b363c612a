// A brake controller on a chip of a usual size, for tests that follow it through its startups.

import faultmem { Allotment, Budget, ByPriority, Config, Counts, FaultMemory, Priority, WornOut }
import faultmem/simulated { Chip, Rig }

pub const chip = Chip {
  sector_size: 4096,
  sectors: 6,
  write_us: 200,
  erase_us: 45_000,
  suspend_us: 30,
}

pub const full_capacitor_us = 4000

// The plan has time for 16 records.
pub const config = Config {
  sector_size: 4096,
  budget: Budget { capacitor_us: full_capacitor_us, write_us: 200, erase_wait_us: 30 },
  priorities: ByPriority {
    critical: Allotment { codes: 16, hold_ticks: 1000 },
    warning: Allotment { codes: 32, hold_ticks: 5000 },
    info: Allotment { codes: 32, hold_ticks: 30_000 },
  },
}

// Reports critical code 1, and this many codes at each lesser priority.
pub fn round(edit memory: FaultMemory, lesser_codes: Int = 32) {
  memory.report(:critical, 1)
  for code in 1..=lesser_codes { memory.report(:warning, u32(code)) }
  for code in 1..=lesser_codes { memory.report(:info, u32(code)) }
}

fn flush(edit memory: FaultMemory, is_spare_worn: Bool) {
  if is_spare_worn { expect memory.flush() fails WornOut {} } else { memory.flush() }
}

pub fn after_a_saved_round(lesser_codes: Int = 32, is_spare_worn: Bool = false) -> FaultMemory {
  var memory = start(config, is_spare_worn)
  round(edit memory, lesser_codes)
  flush(edit memory, is_spare_worn)
  memory
}

pub fn run_plan(take memory: FaultMemory, capacitor_us: Size = full_capacitor_us) {
  Rig.lose_supply(capacitor_us)
  _ = memory.power_failing()
}

// The chip keeps its power.
pub fn dip(take memory: FaultMemory) -> FaultMemory { memory.power_failing().carry_on() }

// The power goes with no warning, unless the test has called `run_plan`.
pub fn restart(settings: Config = config) -> FaultMemory {
  Rig.power_off()
  Rig.power_on()
  FaultMemory.open(settings)
}

pub fn start(settings: Config = config, is_spare_worn: Bool = false) -> FaultMemory {
  var memory = FaultMemory.open(settings)
  flush(edit memory, is_spare_worn)
  memory
}

pub fn report_all(edit memory: FaultMemory, priority: Priority, codes: [Int]) {
  for code in codes { memory.report(priority, u32(code)) }
}

// Each cycle has a report of each of these critical codes, a tick and a wait of 1,000 us.
pub fn run_cycles(edit memory: FaultMemory, cycles: Int, critical: [Int] = []) {
  for _ in 0..cycles {
    report_all(edit memory, :critical, critical)
    memory.tick()
    Rig.wait(1000)
  }
}

pub fn does_succeed(call: fn() fails WornOut) -> Bool {
  call() catch _ { return false }
  true
}

pub fn codes_from(first: Int, last: Int) -> List<Int> {
  List.filled_by(last - first + 1, n => first + n)
}

// "7:2/1" is code 7, with a count of 2 and an age of 1.
pub fn listed(memory: FaultMemory, priority: Priority) -> Text {
  memory.records(priority).map(record => "{record.code}:{record.count}/{record.age}").join(" ")
}

pub fn codes_in(memory: FaultMemory, priority: Priority) -> List<Int> {
  memory.records(priority).map(record => Int(record.code))
}

pub fn repeats(memory: FaultMemory, priority: Priority) -> List<Int> {
  memory.records(priority).map(record => Int(record.count))
}

pub fn has_whole_rounds(memory: FaultMemory, critical: Int, lesser: Int) -> Bool {
  repeats(memory, :critical) == [critical]
    and repeats(memory, :warning) == List.filled(32, lesser)
    and repeats(memory, :info) == List.filled(32, lesser)
}

pub fn counts(critical: u16, warning: u16, info: u16) -> Counts {
  Counts { critical, warning, info }
}
