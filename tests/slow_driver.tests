// The calls keep to their times, and the plan to the capacitor, with a driver that's slow.

import faultmem { Budget, Config, FaultMemory, Priority }
import random
import faultmem/flash { Flash }
import faultmem/simulated { Chip, Rig, SimulatedFlash }
import ./controller {
  chip, codes_from, config, full_capacitor_us, repeats, report_all, restart, start,
}
import ./settings { draw_settings }

// Each of these operations takes at least this long, whether or not it has anything to do.
type SlowDriver { start_us: Size, poll_us: Size = 0, pause_us: Size = 0 }

SlowDriver is Flash {
  forward read, write

  fn start_erase(self, sector: Size) {
    Rig.wait(@start_us)
    Flash.start_erase(sector)
  }

  fn pause_erase(self) {
    end_us = Rig.now_us() + @pause_us
    Flash.pause_erase()
    Rig.wait(max(end_us - Rig.now_us(), 0))
  }

  fn poll_erase(self) -> Flash.poll_erase {
    end_us = Rig.now_us() + @poll_us
    answer = Flash.poll_erase()
    Rig.wait(max(end_us - Rig.now_us(), 0))
    answer
  }
}

// The ticks complete a move, so the last report finds a backlog that's one too large for the erase.
test "a report that has to write twice leaves the plan its time, though an erase is slow to start" {
  is_worn = each(false, true)
  var settings = config
  settings.priorities.critical.codes = 17
  with Flash, Rig = SimulatedFlash.new(chip), Flash = SlowDriver { start_us: 200 } {
    var memory = start(settings)
    report_all(edit memory, :critical, codes_from(1, 17))
    memory.flush()
    for _ in 0..72 { report_all(edit memory, :critical, codes_from(1, 17)) }
    for _ in 0..19 { memory.tick() }
    report_all(edit memory, :critical, codes_from(1, 16))
    if is_worn { Rig.wear_out_slot(4896) }

    Rig.lose_supply(full_capacitor_us)
    start_us = Rig.now_us()
    memory.report(:critical, 17)
    took_us = Rig.now_us() - start_us
    _ = memory.power_failing()

    next = restart(settings)
    expect repeats(next, :critical) == List.filled(17, 74)
    expect is_worn or next.last_shutdown is :finished(_)
    expect took_us <= 430
  }
}

test "a tick's poll leaves the plan its time, on a simulated chip with fast writes" {
  settings = Config {
    ..config,
    budget: Budget { capacitor_us: 48, write_us: 2, erase_wait_us: 30 },
  }

  with Flash, Rig = SimulatedFlash.new(Chip { ..chip, write_us: 2 }) {
    var memory = FaultMemory.open(settings)
    memory.tick()
    report_all(edit memory, :critical, codes_from(1, 5))
    expect Rig.is_erasing()

    Rig.lose_supply(48)
    memory.tick()
    _ = memory.power_failing()

    next = restart(settings)
    expect repeats(next, :critical) == [1, 1, 1, 1, 1] and next.last_shutdown is :finished(_)
  }
}

// Makes a report or a tick, and expects it to take no longer than README.md says.
fn timed_call(edit memory: FaultMemory, settings: Config, edit rng: random.Rng) {
  start_us = Rig.now_us()
  var longest_us = 2 * Int(settings.budget.write_us)
  if rng.below(4) == 0 {
    memory.tick()
  } else {
    priority = [Priority.critical, :critical, :critical, :warning][rng.below(4)]
    memory.report(priority, u32(rng.below(settings.priorities.get(priority).codes))) catch _ {}
    longest_us += settings.budget.erase_wait_us
  }

  expect Rig.now_us() - start_us <= longest_us
}

// The warning comes just as the run's last call begins.
fn timed_run(settings: Config, edit rng: random.Rng) {
  var memory = restart(settings)
  for _ in 0..rng.below(80) {
    timed_call(edit memory, settings, edit rng)
    if rng.below(8) == 0 { Rig.wait(rng.below(2000)) }
  }

  warning_us = Rig.now_us()
  timed_call(edit memory, settings, edit rng)
  accepted = copy memory.records(:critical)
  (writes, plan_us) = (Rig.writes(), Rig.now_us())
  _ = memory.power_failing()

  // If the call alone can outlast the capacitor, nothing may be left for a plan to do.
  expect Rig.now_us() - warning_us <= settings.budget.capacitor_us
    or (Rig.writes(), Rig.now_us()) == (writes, plan_us)
  expect restart(settings).records(:critical) == accepted
}

test "with any driver that's allowed, a call and then the plan fit the capacitor" (seed: u64) {
  set_time_limit(120s)
  var rng = random.new(seed)
  var (settings, drawn_chip) = draw_settings(edit rng)
  write_us = [1, 2, 9, 100][rng.below(4)]
  wait_us = Int(settings.budget.erase_wait_us)
  drawn_chip.write_us = u32(write_us)
  settings.budget.write_us = u32(write_us)
  settings.budget.capacitor_us = u32(rng.below(2) * wait_us + rng.below(16) * write_us)

  driver = SlowDriver {
    start_us: min(rng.below(4), 1) * write_us,
    poll_us: min(rng.below(4), 1) * write_us,
    pause_us: rng.below(2) * wait_us,
  }

  with Flash, Rig = SimulatedFlash.new(drawn_chip, seed), Flash = take driver {
    // An erase that fails is followed by another.
    if rng.below(3) == 0 {
      Rig.wear_out_sector(rng.below(settings.priorities.critical.sectors))
    }

    for _ in 0..20 { timed_run(settings, edit rng) }
  }
}
