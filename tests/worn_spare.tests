// A spare critical sector that won't erase.

import faultmem { Budget, Config, FaultMemory, WornOut }
import random
import faultmem/flash { Flash }
import faultmem/simulated { Chip, Rig, SimulatedFlash }
import ./controller {
  chip, codes_from, config, counts, does_succeed, listed, repeats, report_all, restart, run_cycles,
  run_plan, start,
}
import ./settings { draw_settings }

with Flash, Rig = SimulatedFlash.new(chip)

test "ticks give up on it, a flush says so, and records are still saved" {
  Rig.wear_out_sector(1)
  var memory = FaultMemory.open(config)
  run_cycles(edit memory, 1000)
  expect Rig.erases_by_sector()[1] <= 3
  expect memory.needs_flush()

  memory.report(:critical, 1)
  memory.report(:warning, 1)
  expect memory.flush() fails WornOut {}
  expect memory.plan().waiting == counts(0, 0, 0) and memory.needs_flush()
  expect memory.report(:critical, 2) succeeds

  run_plan(memory)
  next = restart()
  expect next.last_shutdown is :finished(_)
  expect listed(next, :critical) == "1:1/0 2:1/0" and listed(next, :warning) == "1:1/0"
}

fn with_three_sectors() -> Config {
  var settings = config
  settings.priorities.critical.sectors = 3
  settings
}

test "ticks try each of two spares three times, and a flush once more" {
  with Flash, Rig = SimulatedFlash.new(Chip { ..chip, sectors: 7 }) {
    for sector in [1, 2] { Rig.wear_out_sector(sector) }
    var memory = FaultMemory.open(with_three_sectors())
    run_cycles(edit memory, 1000)
    expect Rig.erases_by_sector()[1..3] == [3, 3] and memory.needs_flush()

    memory.report(:critical, 1)
    expect memory.flush() fails WornOut {}
    expect Rig.erases_by_sector()[1..3] == [4, 4]
    expect memory.clear_code(:critical, 1) fails WornOut {}
    expect listed(memory, :critical) == "1:1/0"
  }
}

test "a worn-out sector can make a good one wear about 40 times as fast, with no flush needed" {
  (is_worn, erases) = each((false, 13), (true, 525))
  with Flash, Rig = SimulatedFlash.new(Chip { ..chip, sectors: 7 }) {
    if is_worn { Rig.wear_out_sector(1) }
    var memory = start(with_three_sectors())
    for _ in 0..1000 {
      memory.report(:critical, 1)
      run_cycles(edit memory, 200)
      run_plan(memory)
      memory = restart(with_three_sectors())
    }

    expect Rig.erases_by_sector()[2] == erases and not memory.needs_flush()
  }
}

test "a flush succeeds if another spare erases" {
  with Flash, Rig = SimulatedFlash.new(Chip { ..chip, sectors: 7 }) {
    Rig.wear_out_sector(1)
    var memory = FaultMemory.open(with_three_sectors())
    expect memory.flush() succeeds
    expect not memory.needs_flush()
  }
}

test "on a chip that can't suspend an erase, it doesn't take the plan's time" {
  settings = Config { ..config, budget: Budget { ..config.budget, erase_wait_us: 45_000 } }
  with Flash, Rig = SimulatedFlash.new(Chip { ..chip, suspend_us: none }) {
    Rig.wear_out_sector(1)
    var memory = FaultMemory.open(settings)
    expect memory.flush() fails WornOut {}
    for _ in 0..500 {
      memory.report(:critical, 1)
      run_cycles(edit memory, 10)
    }

    report_all(edit memory, :warning, codes_from(1, 5))
    expect memory.plan().planned.warning == 5
    run_plan(memory)
    next = restart(settings)
    expect repeats(next, :critical) == [500] and repeats(next, :warning) == [1, 1, 1, 1, 1]
  }
}

test "a flush is still needed after a dip or a clear, and ticks stay away until the next run" {
  Rig.wear_out_sector(1)
  var memory = start(is_spare_worn: true)
  memory.report(:critical, 1)
  expect memory.clear(:critical) fails WornOut {}
  memory.clear(:info)
  memory = memory.power_failing().carry_on()

  erases = Rig.erases_by_sector()[1]
  run_cycles(edit memory, 1000)
  expect memory.needs_flush() and Rig.erases_by_sector()[1] == erases

  run_plan(memory)
  memory = restart()
  run_cycles(edit memory, 1000)
  expect memory.needs_flush() and Rig.erases_by_sector()[1] == erases + 3
}

test "an end that moves out of a worn-out sector has ended the drive, and fails" {
  var settings = config
  settings.priorities.critical.age_limit = 1
  var memory = start(settings)
  report_all(edit memory, :critical, [1, 2])
  _ = memory.end_drive()
  memory.report(:critical, 2)
  memory.report(:warning, 1)

  Rig.wear_out_sector(0)
  expect memory.end_drive() fails WornOut {}
  expect memory.needs_flush()
  next = restart(settings)
  expect listed(next, :critical) == "2:2/1" and listed(next, :warning) == "1:1/1"
}

port Spares {
  set_failing(sectors: List<Size>)

  // The critical sectors that have been erased since one last erased well, once for each time.
  failed_in_a_row() readonly -> List<Size>
}

// Says that the erases of some sectors have failed, for as long as the test likes.
type Eraser {
  critical_sectors: Size,
  failing: List<Size> = [],
  is_doomed: Bool = false,
  failed: List<Size> = [],
}

Eraser is Spares {
  fn set_failing(edit self, sectors: List<Size>) { @failing = sectors }
  fn failed_in_a_row(self) -> List<Size> { @failed }
}

Eraser is Flash {
  forward read, write, pause_erase

  fn start_erase(edit self, sector: Size) {
    Flash.start_erase(sector)
    @is_doomed = @failing.has(sector)
    if sector >= @critical_sectors { return }
    if @is_doomed { @failed.push(sector) } else { @failed.clear() }
  }

  fn poll_erase(self) -> Flash.poll_erase {
    answer = Flash.poll_erase()
    if answer == :done and @is_doomed { :failed } else { answer }
  }
}

// Reports faults, and then leaves the ticks time to try every spare three times.
fn drive(edit memory: FaultMemory, codes: u16, edit rng: random.Rng) {
  for _ in 0..rng.below(60) {
    if rng.below(4) == 0 {
      run_cycles(edit memory, 1)
    } else {
      memory.report(:critical, u32(rng.below(codes))) catch refusal {
        expect refusal == :no_erased_space and memory.needs_flush()
      }
    }
  }

  run_cycles(edit memory, 200)
}

// Flushes or ends a drive, and returns whether that succeeded.
fn stand_still(edit memory: FaultMemory, edit rng: random.Rng) -> Bool {
  does_succeed(() => {
    if rng.below(2) == 0 { memory.flush() } else { _ = memory.end_drive() }
  })
}

test "whichever sectors stop erasing, and whenever, the lamp is lit just while no spare erases" (
  seed: u64,
) {
  set_time_limit(120s)
  var rng = random.new(seed)
  (settings, drawn_chip) = draw_settings(edit rng)
  critical = settings.priorities.critical
  sectors = List.filled_by(critical.sectors, sector => Size(sector))
  eraser = Eraser { critical_sectors: critical.sectors }
  with Flash, Rig = SimulatedFlash.new(drawn_chip, seed), Flash, Spares = take eraser {
    var memory = FaultMemory.open(settings)
    var is_lit = false
    for _ in 0..12 {
      failing = sectors.filter(_ => rng.below(3) > 0)
      Spares.set_failing(failing)

      // Ticks and reports try each spare three times at most, and none after a flush has failed.
      var (earlier, erases) = (Spares.failed_in_a_row().size, Rig.erases_by_sector())
      drive(edit memory, critical.codes, edit rng)
      failed = Spares.failed_in_a_row()
      expect if is_lit { Rig.erases_by_sector() == erases } else { earlier == 0 }
      expect is_lit or sectors.all(sector => failed.count(each => each == sector) <= 3)
      expect memory.needs_flush() == not failed.is_empty() and not Rig.is_erasing()

      // A flush fails only once it has tried each spare again.
      erases = Rig.erases_by_sector()
      is_lit = not stand_still(edit memory, edit rng)
      tried = sectors.filter(sector => Rig.erases_by_sector()[sector] > erases[sector])
      expect is_lit == not Spares.failed_in_a_row().is_empty() and memory.needs_flush() == is_lit
      expect not is_lit or tried.count(sector => failing.has(sector)) >= sectors.size - 1
    }
  }
}
