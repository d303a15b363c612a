// Ten seconds of critical faults that recur every 10 ms, on a chip of a usual size.

import faultmem { Allotment, Budget, ByPriority, Config, FaultMemory, Record, Snapshot }
import faultmem/flash { Flash }
import faultmem/simulated { Chip, Rig, SimulatedFlash }

const chip = Chip { sector_size: 4096, sectors: 6, write_us: 200, erase_us: 45_000, suspend_us: 30 }

// The plan has time for 12 records, during an erase or not.
const usual = Config {
  sector_size: 4096,
  budget: Budget { capacitor_us: 3300, write_us: 200, erase_wait_us: 30 },
  priorities: ByPriority {
    critical: Allotment { codes: 16, hold_ticks: 1000 },
    warning: Allotment { codes: 32, hold_ticks: 5000 },
    info: Allotment { codes: 32, hold_ticks: 30_000 },
  },
}

with Flash, Rig = SimulatedFlash.new(chip)

fn snapshot_of(code: Int, cycle: Int) -> Snapshot {
  var snapshot: Snapshot = [u8(code); 16]
  (snapshot[0], snapshot[1]) = (u8(cycle / 256), u8(cycle % 256))
  snapshot
}

fn report_round(edit memory: FaultMemory, codes: [Int], cycle: Int) {
  for code in codes {
    memory.report(:critical, u32(code), snapshot_of(code, cycle))
  }
}

// Every tenth cycle has a round of the codes that `round_in` gives. A refusal fails the test.
fn run(edit memory: FaultMemory, cycles: Int, round_in: fn(Int) -> List<Int>) {
  for cycle in 0..cycles {
    end_us = Rig.now_us() + 1000
    if cycle % 10 == 0 { report_round(edit memory, round_in(cycle), cycle) }
    memory.tick()
    Rig.wait(max(end_us - Rig.now_us(), 0))
  }
}

fn restart(take memory: FaultMemory, config: Config, capacitor_us: Size) -> FaultMemory {
  Rig.lose_supply(capacitor_us)
  _ = memory.power_failing()
  Rig.power_off()
  Rig.power_on()
  FaultMemory.open(config)
}

// The writes of a run, and the records that the next startup found.
data Outcome { writes: Int, records: List<Record> }

fn ten_seconds(config: Config, round_in: fn(Int) -> List<Int>) -> Outcome {
  var memory = FaultMemory.open(config)
  before = Rig.writes()
  run(edit memory, 10_000, round_in)
  writes = Rig.writes() - before

  next = restart(memory, config, config.budget.capacitor_us)
  Outcome { writes, records: copy next.records(:critical) }
}

fn codes_to(last: Int) -> List<Int> { List.filled_by(last, i => i + 1) }

fn records(codes: [Int], count: u32, last_cycle: Int) -> List<Record> {
  codes.map(code => Record { code: u32(code), count, snapshot: snapshot_of(code, last_cycle) })
}

test "each fault too many costs about one write in a round" {
  (faults, most_writes) = each((12, 130), (13, 2500), (14, 4000))
  outcome = ten_seconds(usual, _ => codes_to(faults))
  expect outcome.writes <= most_writes
  expect outcome.records == records(codes_to(faults), 1000, 9990)
}

test "faults that have stopped give way to those that haven't, and keep their order" {
  outcome = ten_seconds(usual, cycle => if cycle == 0 { codes_to(12) } else { [13, 14] })
  expect outcome.writes <= 80
  expect outcome.records == records(codes_to(12), 1, 0) + records([13, 14], 999, 9990)
}

test "four wheel sensors share a plan that has time for three" {
  var config = usual
  config.budget.capacitor_us = 1500
  outcome = ten_seconds(config, _ => codes_to(4))
  expect outcome.writes <= 1600
  expect outcome.records == records(codes_to(4), 1000, 9990)
}

test "one fault too many is still cheap on a chip that can't suspend an erase" {
  var config = usual
  config.budget = Budget { capacitor_us: 4000, write_us: 200, erase_wait_us: 2500 }
  config.priorities.critical.codes = 24
  with Flash, Rig = SimulatedFlash.new(Chip { ..chip, erase_us: 2500, suspend_us: none }) {
    outcome = ten_seconds(config, _ => codes_to(17))
    expect outcome.writes <= 4000
    expect outcome.records == records(codes_to(17), 1000, 9990)
  }
}

// These are README.md's settings. The plan has time for 16 records, or 3 during an erase.
test "faults that fit the plan stay cheap when they recur in every tick" {
  faults = each(15, 16)
  var config = usual
  config.budget = Budget { capacitor_us: 4000, write_us: 200, erase_wait_us: 2500 }
  with Flash, Rig = SimulatedFlash.new(Chip { ..chip, erase_us: 2500, suspend_us: none }) {
    var memory = FaultMemory.open(config)
    for cycle in 0..10_000 {
      report_round(edit memory, codes_to(faults), cycle)
      memory.tick()
      Rig.wait(1000)
    }

    expect Rig.writes() <= 300
  }
}

fn restart_in_mid_storm(capacitor_us: Size) -> FaultMemory {
  var memory = FaultMemory.open(usual)
  run(edit memory, 5000, _ => codes_to(13))
  report_round(edit memory, codes_to(13), 5000)
  restart(memory, usual, capacitor_us)
}

test "a full capacitor saves every count just after a round" {
  expect restart_in_mid_storm(3300).records(:critical) == records(codes_to(13), 501, 5000)
}

test "a weak capacitor leaves whole records just after a round, and overstates none" {
  next = restart_in_mid_storm(500)
  expect next.last_shutdown is :cut_short(_)
  expect next.records(:critical).map(record => Int(record.code)) == codes_to(13)
  for record in next.records(:critical) {
    expect 1 <= record.count <= 501
    expect record.snapshot == snapshot_of(record.code, 10 * (record.count - 1))
  }
}
