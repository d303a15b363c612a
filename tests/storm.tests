// Ten seconds of critical faults that recur every 10 ms, on a chip of a usual size.

import faultmem { Budget, Config, FaultMemory, Record, Snapshot }
import faultmem/flash { Flash }
import faultmem/simulated { Chip, Rig, SimulatedFlash }
import ./controller { chip, codes_from, codes_in, config, restart, run_plan }

// The plan has time for 12 records, during an erase or not.
const usual = Config { ..config, budget: Budget { ..config.budget, capacitor_us: 3300 } }

with Flash, Rig = SimulatedFlash.new(chip)

fn snapshot_of(code: Int, cycle: Int) -> Snapshot {
  var snapshot: Snapshot = [u8(code); 16]
  (snapshot[0], snapshot[1]) = (u8(cycle / 256), u8(cycle % 256))
  snapshot
}

fn report_round(edit memory: FaultMemory, codes: [Int], cycle: Int) {
  for code in codes {
    memory.report(:critical, u32(code), snapshot_of(code, cycle))
  }
}

// Every tenth cycle has a round of the codes that `round_in` gives. A refusal fails the test.
fn run_rounds(edit memory: FaultMemory, cycles: Int, round_in: fn(Int) -> List<Int>) {
  for cycle in 0..cycles {
    end_us = Rig.now_us() + 1000
    if cycle % 10 == 0 { report_round(edit memory, round_in(cycle), cycle) }
    memory.tick()
    Rig.wait(max(end_us - Rig.now_us(), 0))
  }
}

// The writes of a run, and the records that the next startup found.
data Outcome { writes: Int, records: List<Record> }

fn ten_seconds(settings: Config, round_in: fn(Int) -> List<Int>) -> Outcome {
  var memory = FaultMemory.open(settings)
  before = Rig.writes()
  run_rounds(edit memory, 10_000, round_in)
  writes = Rig.writes() - before

  run_plan(memory, settings.budget.capacitor_us)
  next = restart(settings)
  Outcome { writes, records: copy next.records(:critical) }
}

fn records(codes: [Int], count: u32, last_cycle: Int) -> List<Record> {
  codes.map(code => Record { code: u32(code), count, snapshot: snapshot_of(code, last_cycle) })
}

test "each fault too many costs about one write in a round" {
  (faults, most_writes) = each((12, 130), (13, 2500), (14, 4000))
  outcome = ten_seconds(usual, _ => codes_from(1, faults))
  expect outcome.writes <= most_writes
  expect outcome.records == records(codes_from(1, faults), 1000, 9990)
}

test "faults that have stopped give way to those that haven't, and keep their order" {
  outcome = ten_seconds(usual, cycle => if cycle == 0 { codes_from(1, 12) } else { [13, 14] })
  expect outcome.writes <= 80
  expect outcome.records == records(codes_from(1, 12), 1, 0) + records([13, 14], 999, 9990)
}

test "four wheel sensors share a plan that has time for three" {
  var settings = usual
  settings.budget.capacitor_us = 1500
  outcome = ten_seconds(settings, _ => codes_from(1, 4))
  expect outcome.writes <= 1600
  expect outcome.records == records(codes_from(1, 4), 1000, 9990)
}

test "one fault too many is still cheap on a chip that can't suspend an erase" {
  var settings = usual
  settings.budget = Budget { capacitor_us: 4000, write_us: 200, erase_wait_us: 2500 }
  settings.priorities.critical.codes = 24
  with Flash, Rig = SimulatedFlash.new(Chip { ..chip, erase_us: 2500, suspend_us: none }) {
    outcome = ten_seconds(settings, _ => codes_from(1, 17))
    expect outcome.writes <= 4000
    expect outcome.records == records(codes_from(1, 17), 1000, 9990)
  }
}

// These are README.md's settings. The plan has time for 16 records, or 3 during an erase.
test "faults that fit the plan stay cheap when they recur in every tick" {
  faults = each(15, 16)
  var settings = usual
  settings.budget = Budget { capacitor_us: 4000, write_us: 200, erase_wait_us: 2500 }
  with Flash, Rig = SimulatedFlash.new(Chip { ..chip, erase_us: 2500, suspend_us: none }) {
    var memory = FaultMemory.open(settings)
    for cycle in 0..10_000 {
      report_round(edit memory, codes_from(1, faults), cycle)
      memory.tick()
      Rig.wait(1000)
    }

    expect Rig.writes() <= 300
  }
}

fn restart_in_mid_storm(capacitor_us: Size) -> FaultMemory {
  var memory = FaultMemory.open(usual)
  run_rounds(edit memory, 5000, _ => codes_from(1, 13))
  report_round(edit memory, codes_from(1, 13), 5000)
  run_plan(memory, capacitor_us)
  restart(usual)
}

test "a full capacitor saves every count just after a round" {
  expect restart_in_mid_storm(3300).records(:critical) == records(codes_from(1, 13), 501, 5000)
}

test "a weak capacitor leaves whole records just after a round, and overstates none" {
  next = restart_in_mid_storm(500)
  expect next.last_shutdown is :cut_short(_)
  expect codes_in(next, :critical) == codes_from(1, 13)
  for record in next.records(:critical) {
    expect 1 <= record.count <= 501
    expect record.snapshot == snapshot_of(record.code, 10 * (record.count - 1))
  }
}
