// Storms of recurring critical faults: how many writes they cost, and that the faults which fit the
// plan aren't refused. Examples come first, and then random storms.

import faultmem { Allotment, Budget, ByPriority, Config, FaultMemory, Record, Snapshot }
import random
import faultmem/flash { Flash }
import faultmem/simulated { Chip, Rig, SimulatedFlash }
import ./controller {
  chip, codes_from, codes_in, config, dip, repeats, restart, run_cycles, run_plan,
}
import ./settings { draw_settings, write_us }

// The plan has time for 12 records, during an erase or not.
const usual = Config { ..config, budget: Budget { ..config.budget, capacitor_us: 3300 } }

with Flash, Rig = SimulatedFlash.new(chip)

fn snapshot_of(code: Int, cycle: Int) -> Snapshot {
  var snapshot: Snapshot = [u8(code); 16]
  (snapshot[0], snapshot[1]) = (u8(cycle / 256), u8(cycle % 256))
  snapshot
}

fn report_round(edit memory: FaultMemory, codes: [Int], cycle: Int) {
  for code in codes {
    memory.report(:critical, u32(code), snapshot_of(code, cycle))
  }
}

// Every tenth cycle has a round of the codes that `round_in` gives. A refusal fails the test.
fn run_rounds(edit memory: FaultMemory, cycles: Int, round_in: fn(Int) -> List<Int>) {
  for cycle in 0..cycles {
    end_us = Rig.now_us() + 1000
    if cycle % 10 == 0 { report_round(edit memory, round_in(cycle), cycle) }
    memory.tick()
    Rig.wait(max(end_us - Rig.now_us(), 0))
  }
}

// The writes of a run, and the records that the next startup found.
data Outcome { writes: Int, records: List<Record> }

fn ten_seconds(settings: Config, round_in: fn(Int) -> List<Int>) -> Outcome {
  var memory = FaultMemory.open(settings)
  before = Rig.writes()
  run_rounds(edit memory, 10_000, round_in)
  writes = Rig.writes() - before

  run_plan(memory, settings.budget.capacitor_us)
  next = restart(settings)
  Outcome { writes, records: copy next.records(:critical) }
}

fn records(codes: [Int], count: u32, last_cycle: Int) -> List<Record> {
  codes.map(code => Record { code: u32(code), count, snapshot: snapshot_of(code, last_cycle) })
}

test "each fault too many costs about one write in a round" {
  (faults, most_writes) = each((12, 130), (13, 2500), (14, 4000))
  outcome = ten_seconds(usual, _ => codes_from(1, faults))
  expect outcome.writes <= most_writes
  expect outcome.records == records(codes_from(1, faults), 1000, 9990)
}

test "faults that have stopped give way to those that haven't, and keep their order" {
  outcome = ten_seconds(usual, cycle => if cycle == 0 { codes_from(1, 12) } else { [13, 14] })
  expect outcome.writes <= 80
  expect outcome.records == records(codes_from(1, 12), 1, 0) + records([13, 14], 999, 9990)
}

test "four wheel sensors share a plan that has time for three" {
  var settings = usual
  settings.budget.capacitor_us = 1500
  outcome = ten_seconds(settings, _ => codes_from(1, 4))
  expect outcome.writes <= 1600
  expect outcome.records == records(codes_from(1, 4), 1000, 9990)
}

test "one fault too many is still cheap on a chip that can't suspend an erase" {
  var settings = usual
  settings.budget = Budget { capacitor_us: 4000, write_us: 200, erase_wait_us: 2500 }
  settings.priorities.critical.codes = 24
  with Flash, Rig = SimulatedFlash.new(Chip { ..chip, erase_us: 2500, suspend_us: none }) {
    outcome = ten_seconds(settings, _ => codes_from(1, 17))
    expect outcome.writes <= 4000
    expect outcome.records == records(codes_from(1, 17), 1000, 9990)
  }
}

// These are README.md's settings. The plan has time for 16 records, or 3 during an erase.
test "faults that fit the plan stay cheap when they recur in every tick" {
  faults = each(15, 16)
  var settings = usual
  settings.budget = Budget { capacitor_us: 4000, write_us: 200, erase_wait_us: 2500 }
  with Flash, Rig = SimulatedFlash.new(Chip { ..chip, erase_us: 2500, suspend_us: none }) {
    var memory = FaultMemory.open(settings)
    for cycle in 0..10_000 {
      report_round(edit memory, codes_from(1, faults), cycle)
      memory.tick()
      Rig.wait(1000)
    }

    expect Rig.writes() <= 300
  }
}

fn restart_in_mid_storm(capacitor_us: Size) -> FaultMemory {
  var memory = FaultMemory.open(usual)
  run_rounds(edit memory, 5000, _ => codes_from(1, 13))
  report_round(edit memory, codes_from(1, 13), 5000)
  run_plan(memory, capacitor_us)
  restart(usual)
}

test "a full capacitor saves every count just after a round" {
  expect restart_in_mid_storm(3300).records(:critical) == records(codes_from(1, 13), 501, 5000)
}

test "a weak capacitor leaves whole records just after a round, and overstates none" {
  next = restart_in_mid_storm(500)
  expect next.last_shutdown is :cut_short(_)
  expect codes_in(next, :critical) == codes_from(1, 13)
  for record in next.records(:critical) {
    expect 1 <= record.count <= 501
    expect record.snapshot == snapshot_of(record.code, 10 * (record.count - 1))
  }
}

const rounds = 100

data Storm {
  // The records that the plan has time for.
  room: Int,
  // The faults that recur, less `room`. If it's 0 or less, they all fit.
  excess: Int,
  // These many other faults recur for the first three rounds, and then stop.
  stopping: Int,
  // The times in a row that each fault is reported in a round.
  burst: Int = 1,
  is_reshuffled: Bool = false,
}

// Runs the storm with a tick after each round, and expects no more than `writes_per_round`, apart
// from those of the holding periods and of replacing the faults that stopped.
fn expect_wear(storm: Storm, writes_per_round: Int, edit rng: random.Rng) {
  // No storm fills a sector of this size, so every write is a report's or a holding period's.
  sector_size: u32 = 1 << 18
  recurring = storm.room + storm.excess
  codes = recurring + storm.stopping
  hold_ticks = 40 + rng.below(200)
  allotment = Allotment { codes: u16(codes), hold_ticks: u32(hold_ticks) }
  settings = Config {
    sector_size,
    budget: Budget { capacitor_us: u32((storm.room + 4) * write_us), write_us, erase_wait_us: 0 },
    priorities: ByPriority { critical: allotment, warning: allotment, info: allotment },
  }

  large_chip = Chip { sector_size, sectors: 6, write_us, erase_us: 100, suspend_us: 0 }
  with Flash, Rig = SimulatedFlash.new(large_chip) {
    var memory = FaultMemory.open(settings)
    var order = List.filled_by(codes, code => u32(code))
    rng.shuffle(edit order)

    var before = 0
    for round in 0..3 + rounds {
      if round == 3 {
        order.retain(code => code < recurring)
        before = Rig.writes()
      }

      if storm.is_reshuffled { rng.shuffle(edit order) }
      for code in order {
        for _ in 0..storm.burst { memory.report(:critical, code) }
      }

      memory.tick()
    }

    for_excess = rounds * writes_per_round
    for_holding = codes * rounds.ceil_div(hold_ticks)
    for_giving_way = if storm.stopping > 0 { 2 * codes } else { 0 }
    expect Rig.writes() - before <= for_excess + for_holding + for_giving_way
  }
}

// The excess is usually small, but may be more than the room.
fn overload(edit rng: random.Rng) -> Storm {
  excess = rng.below(if rng.below(4) == 0 { 20 } else { 4 })
  Storm { room: 1 + rng.below(16), excess, stopping: rng.below(3) * 4 }
}

test "a round costs one write for each fault too many, however many there are" (seed: u64) {
  var rng = random.new(seed)
  storm = overload(edit rng)
  expect_wear(storm, writes_per_round: storm.excess, edit rng)
}

test "faults that have stopped give way, however long they have been waiting" (seed: u64) {
  var rng = random.new(seed)
  room = 1 + rng.below(16)
  storm = Storm { room, excess: -rng.below(room), stopping: 1 + rng.below(16) }
  expect_wear(storm, writes_per_round: 0, edit rng)
}

test "a fault too many costs about two writes if the order changes in each round" (seed: u64) {
  var rng = random.new(seed)
  storm = Storm { ..overload(edit rng), is_reshuffled: true }
  expect_wear(storm, writes_per_round: 2 * storm.excess, edit rng)
}

test "in bursts, a fault too many costs two writes, plus two in all" (seed: u64) {
  var rng = random.new(seed)
  storm = Storm { ..overload(edit rng), burst: 2 + rng.below(6) }
  expect_wear(storm, writes_per_round: 2 * storm.excess + 2, edit rng)
}

// The plan has time for all of these faults, but for fewer or none while the chip erases. However
// often they recur, each one costs a write when it's due, two to clear the way for an erase, and a
// copy in the move. An erase and a seal cost no more than another fault would.
test "faults that fit the plan cost no more for recurring faster, and aren't refused" (seed: u64) {
  set_time_limit(120s)
  var rng = random.new(seed)
  (drawn, drawn_chip) = draw_settings(edit rng)
  codes = drawn.priorities.critical.codes
  faults = if rng.below(2) == 0 { Int(codes) } else { 1 + rng.below(codes) }
  (periods, hold_ticks) = (5, 100)

  var settings = copy drawn
  settings.priorities.critical.hold_ticks = u32(hold_ticks)
  settings.budget.capacitor_us = u32((faults + 4 + rng.below(8)) * write_us)
  settings.budget.erase_wait_us = drawn_chip.erase_us

  (rounds_per_tick, burst) = [(1, 1), (4, 1), (1, 12), (2, 3)][rng.below(4)]
  is_reshuffled = rng.below(2) == 0
  with Flash, Rig = SimulatedFlash.new(Chip { ..drawn_chip, suspend_us: none }) {
    var memory = FaultMemory.open(settings)
    var order = List.filled_by(faults, code => u32(code))
    before = Rig.writes()
    for round in 1..=periods * hold_ticks * rounds_per_tick {
      if is_reshuffled { rng.shuffle(edit order) }
      for code in order {
        for _ in 0..burst { memory.report(:critical, code) }
      }

      if round % rounds_per_tick == 0 { memory.tick() }
      Rig.wait(rng.below(1000))
    }

    expect Rig.writes() - before <= periods * 4 * (faults + 1)
  }
}

// Either 35 or 71 of these leave the sector one slot short of a move, and its spare not yet erased.
type ShortRun = restart | dip

// In this test and the next, the flash is sound and the chip can't suspend an erase.
test "however short the holding period, 16 faults are accepted in a sector that's nearly full" {
  (hold_ticks, runs, short_run) = (each(u32(0), 1), each(35, 71), each(ShortRun.all))
  var settings = config
  settings.budget.erase_wait_us = 2500
  settings.priorities.critical.hold_ticks = hold_ticks
  with Flash, Rig = SimulatedFlash.new(Chip { ..chip, erase_us: 2500, suspend_us: none }) {
    var memory = FaultMemory.open(settings)
    for _ in 0..runs {
      if short_run == :dip {
        memory = dip(memory)
      } else {
        memory.tick()
        run_plan(memory)
        memory = restart(settings)
      }
    }

    run_cycles(edit memory, 100, critical: codes_from(1, 16))
    run_plan(memory)
    expect repeats(restart(settings), :critical) == List.filled(16, 100)
  }
}

// Reports any of the faults, in any order, with few ticks between them or many.
fn report_at_random(edit memory: FaultMemory, faults: Int, edit rng: random.Rng) {
  var codes = codes_from(1, faults)
  (ticks_in_ten, wait_us) = (rng.below(10), [0, 300, 1000, 5000][rng.below(4)])
  for _ in 0..rng.below(2 * faults + 8) {
    if rng.below(2) == 0 { rng.shuffle(edit codes) }
    for code in codes {
      expect memory.report(:critical, u32(code)) succeeds
      if rng.below(10) < ticks_in_ten - 5 { memory.tick() }
    }

    if ticks_in_ten > 0 { memory.tick() }
    Rig.wait(wait_us)
  }
}

// Each of these takes a few slots, so the next storm finds the sector at another fill.
fn interlude(take memory: FaultMemory, settings: Config, edit rng: random.Rng) -> FaultMemory {
  match rng.below(20) {
    0 => memory.flush()
    1 => _ = memory.end_drive()
    2 => return restart(settings)
    3 => memory.tick()
    4..=7 => memory.report(:critical, 1)
    8..=11 => {
      run_plan(memory, settings.budget.capacitor_us)
      return restart(settings)
    }
    else => return dip(memory)
  }

  memory
}

test "no fault that fits the plan is refused, at any holding period or fill of the sector" (
  seed: u64,
) {
  set_time_limit(120s)
  var rng = random.new(seed)
  var (settings, drawn_chip) = draw_settings(edit rng)
  codes = Int(settings.priorities.critical.codes)
  faults = if rng.below(4) > 0 { codes } else { 1 + rng.below(codes) }
  settings.priorities.critical.hold_ticks = u32([0, 1, 2, 3, rng.below(40), 1000][rng.below(6)])
  settings.budget.capacitor_us = u32((faults + 4 + rng.below(2) * rng.below(8)) * write_us)

  // The plan has time for any number of them during an erase, from none to all.
  erase_us = u32(1 + rng.below(Int(settings.budget.capacitor_us)))
  settings.budget.erase_wait_us = erase_us
  with Flash, Rig = SimulatedFlash.new(Chip { ..drawn_chip, erase_us, suspend_us: none }) {
    var memory = FaultMemory.open(settings)
    for _ in 0..40 {
      // An update may leave more records than codes.
      if memory.records(:critical).size == faults and rng.below(40) == 0 {
        memory.flush()
        settings.priorities.critical.codes = u16(1 + rng.below(codes))
        memory = restart(settings)
      }

      for _ in 0..rng.below(settings.sector_size / 64) {
        memory = interlude(memory, settings, edit rng)
      }

      report_at_random(edit memory, faults, edit rng)
    }
  }
}
