// Draws storms of recurring critical faults, and counts the writes that their records cost.

import faultmem { Allotment, Budget, ByPriority, Config, FaultMemory }
import random
import faultmem/flash { Flash }
import faultmem/simulated { Chip, Rig, SimulatedFlash }
import ./settings { draw_settings }

// No storm fills a sector of this size, so every write is a report's or a holding period's.
const sector_size = 1 << 18
const write_us = 100
const rounds = 100

data Storm {
  // The records that the plan has time for.
  room: Int,
  // The faults that recur, less `room`. If it's 0 or less, they all fit.
  excess: Int,
  // These many other faults recur for the first three rounds, and then stop.
  stopping: Int,
  // The times in a row that each fault is reported in a round.
  burst: Int = 1,
  is_reshuffled: Bool = false,
}

// Runs the storm with a tick after each round, and expects no more than `writes_per_round`, apart
// from those of the holding periods and of replacing the faults that stopped.
fn expect_wear(storm: Storm, writes_per_round: Int, edit rng: random.Rng) {
  recurring = storm.room + storm.excess
  codes = recurring + storm.stopping
  hold_ticks = 40 + rng.below(200)
  allotment = Allotment { codes: u16(codes), hold_ticks: u32(hold_ticks) }
  config = Config {
    sector_size,
    budget: Budget { capacitor_us: u32((storm.room + 4) * write_us), write_us, erase_wait_us: 0 },
    priorities: ByPriority { critical: allotment, warning: allotment, info: allotment },
  }

  chip = Chip { sector_size, sectors: 6, write_us, erase_us: 100, suspend_us: 0 }
  with Flash, Rig = SimulatedFlash.new(chip) {
    var memory = FaultMemory.open(config)
    var order = List.filled_by(codes, code => u32(code))
    rng.shuffle(edit order)

    var before = 0
    for round in 0..3 + rounds {
      if round == 3 {
        order.retain(code => code < recurring)
        before = Rig.writes()
      }

      if storm.is_reshuffled { rng.shuffle(edit order) }
      for code in order {
        for _ in 0..storm.burst { memory.report(:critical, code) }
      }

      memory.tick()
    }

    for_excess = rounds * writes_per_round
    for_holding = codes * rounds.ceil_div(hold_ticks)
    for_giving_way = if storm.stopping > 0 { 2 * codes } else { 0 }
    expect Rig.writes() - before <= for_excess + for_holding + for_giving_way
  }
}

// The excess is usually small, but may be more than the room.
fn overload(edit rng: random.Rng) -> Storm {
  excess = rng.below(if rng.below(4) == 0 { 20 } else { 4 })
  Storm { room: 1 + rng.below(16), excess, stopping: rng.below(3) * 4 }
}

test "a round costs one write for each fault too many, however many there are" (seed: u64) {
  var rng = random.new(seed)
  storm = overload(edit rng)
  expect_wear(storm, writes_per_round: storm.excess, edit rng)
}

test "faults that have stopped give way, wherever they are in the backlog" (seed: u64) {
  var rng = random.new(seed)
  room = 1 + rng.below(16)
  storm = Storm { room, excess: -rng.below(room), stopping: 1 + rng.below(16) }
  expect_wear(storm, writes_per_round: 0, edit rng)
}

test "a fault too many costs about two writes if the order changes in each round" (seed: u64) {
  var rng = random.new(seed)
  storm = Storm { ..overload(edit rng), is_reshuffled: true }
  expect_wear(storm, writes_per_round: 2 * storm.excess, edit rng)
}

test "in bursts, a fault too many costs two writes, plus two in all" (seed: u64) {
  var rng = random.new(seed)
  storm = Storm { ..overload(edit rng), burst: 2 + rng.below(6) }
  expect_wear(storm, writes_per_round: 2 * storm.excess + 2, edit rng)
}

// The plan has time for all of these faults, but for fewer or none while the chip erases. However
// often they recur, each one costs a write when it's due, two to clear the way for an erase, and a
// copy in the move. An erase and a seal cost no more than another fault would.
test "faults that fit the plan cost no more for recurring faster, and aren't refused" (seed: u64) {
  set_time_limit(120s)
  var rng = random.new(seed)
  (drawn, chip) = draw_settings(edit rng)
  codes = drawn.priorities.critical.codes
  faults = if rng.below(2) == 0 { Int(codes) } else { 1 + rng.below(codes) }
  (periods, hold_ticks) = (5, 100)

  var config = copy drawn
  config.priorities.critical.hold_ticks = u32(hold_ticks)
  config.budget.capacitor_us = u32((faults + 4 + rng.below(8)) * write_us)
  config.budget.erase_wait_us = chip.erase_us

  (rounds_per_tick, burst) = [(1, 1), (4, 1), (1, 12), (2, 3)][rng.below(4)]
  is_reshuffled = rng.below(2) == 0
  with Flash, Rig = SimulatedFlash.new(Chip { ..chip, suspend_us: none }) {
    var memory = FaultMemory.open(config)
    var order = List.filled_by(faults, code => u32(code))
    before = Rig.writes()
    for round in 1..=periods * hold_ticks * rounds_per_tick {
      if is_reshuffled { rng.shuffle(edit order) }
      for code in order {
        for _ in 0..burst { memory.report(:critical, code) }
      }

      if round % rounds_per_tick == 0 { memory.tick() }
      Rig.wait(rng.below(1000))
    }

    expect Rig.writes() - before <= periods * 4 * (faults + 1)
  }
}
