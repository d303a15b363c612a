// Runs the same critical faults with and without a flood of lesser ones, through several startups.

import faultmem { Config, FaultMemory, Priority, Record, Refusal }
import random
import faultmem/flash { Flash, SlotBytes }
import faultmem/simulated { Rig, SimulatedFlash }
import ./settings { draw_settings, write_us }

// `flush` and `clear` take longer if there are lesser records. They're given this long.
const standstill_us = 100_000

type Event = wrote(Size) | erased(Size) | accepted | refused(Refusal) | found(List<Record>)

port Timeline {
  note(event: Event)
  forget_time_of_last()

  // Lesser records' sectors may be erased only at a standstill.
  set_standstill(is_standing: Bool)
}

// Notes the time of each write to the critical records' sectors, and of each erase but the ones
// that a standstill makes for lesser records.
type Spy { config: Config, is_standing: Bool = false, events: List<(Int, Event)> = [] }

Spy is Timeline {
  fn note(edit self, event: Event) { @events.push((Rig.now_us(), event)) }
  fn forget_time_of_last(edit self) { @events[@events.size - 1].0 = 0 }
  fn set_standstill(edit self, is_standing: Bool) { @is_standing = is_standing }
}

Spy is Flash {
  forward read, pause_erase, poll_erase

  fn write(edit self, address: Size, bytes: SlotBytes) {
    // A real controller would have stopped.
    if Rig.is_dead() { return }

    if address / @config.sector_size < @config.priorities.critical.sectors {
      @events.push((Rig.now_us(), :wrote(address)))
    }

    Flash.write(address, bytes)
  }

  fn start_erase(edit self, sector: Size) {
    if sector < @config.priorities.critical.sectors or not @is_standing {
      @events.push((Rig.now_us(), :erased(sector)))
    }

    Flash.start_erase(sector)
  }
}

// Only `lesser_rng` is drawn from more often if there are lesser faults.
type Driver { config: Config, rng: random.Rng, lesser_rng: random.Rng, lesser_per_cycle: Int }

fn critical_timeline(seed: u64, lesser_per_cycle: Int) -> List<(Int, Event)> {
  var rng = random.new(seed)
  (config, chip) = draw_settings(edit rng)
  var driver = Driver { config, rng, lesser_rng: random.new(seed +% 1), lesser_per_cycle }
  var spy = Spy { config }
  with Flash, Rig = SimulatedFlash.new(chip), Flash, Timeline = edit spy {
    for _ in 0..6 { driver.run() }
  }

  spy.events
}

fn Driver.run(edit self) {
  Rig.power_on()
  var memory = FaultMemory.open(@config)
  Timeline.note(:found(copy memory.records(:critical)))

  if @rng.below(2) == 0 { @stand_still(edit memory) }
  for _ in 0..@rng.below(400) {
    if @rng.below(80) == 0 { @stand_still(edit memory) } else { @cycle(edit memory) }
  }

  @shut_down(memory)
}

fn Driver.stand_still(edit self, edit memory: FaultMemory) {
  end_us = begin_standstill()
  if @rng.below(2) == 0 { memory.flush() } else { memory.clear(Priority.all[@rng.below(3)]) }
  end_standstill(end_us)
}

fn Driver.cycle(edit self, edit memory: FaultMemory) {
  end_us = Rig.now_us() + 2 * @config.budget.erase_wait_us + 8 * write_us
  for _ in 0..@lesser_per_cycle {
    priority = if @lesser_rng.below(2) == 0 { Priority.warning } else { :info }
    memory.report(priority, u32(@lesser_rng.below(8))) catch _ {}
  }

  for _ in 0..max(@rng.below(9) - 6, 0) {
    code = u32(@rng.below(@config.priorities.critical.codes + 1))
    verdict = {
      memory.report(:critical, code)
      Event.accepted
    } catch refusal {
      Event.refused(refusal)
    }

    Timeline.note(verdict)
  }

  memory.tick()
  wait_until(end_us)
}

// A capacitor that dies among the lesser records isn't drawn. It takes the plan's last note with
// it, and so the next startup moves the critical records too.
fn Driver.shut_down(edit self, take memory: FaultMemory) {
  end_us = Rig.now_us() + standstill_us
  match @rng.below(4) {
    0 => {}
    1 => {
      Rig.lose_supply(@rng.below((1 + memory.plan().waiting.critical) * write_us))
      _ = memory.power_failing()
    }
    else => {
      before = Rig.writes()
      _ = memory.power_failing()

      // The plan's last note comes after the lesser records.
      if Rig.writes() > before { Timeline.forget_time_of_last() }
    }
  }

  Rig.power_off()
  Rig.power_on()
  wait_until(end_us)
}

// Returns when it's to end.
fn begin_standstill() -> Int {
  Timeline.set_standstill(true)
  Rig.now_us() + standstill_us
}

fn end_standstill(end_us: Int) {
  wait_until(end_us)
  Timeline.set_standstill(false)
}

fn wait_until(end_us: Int) {
  expect Rig.now_us() <= end_us
  Rig.wait(end_us - Rig.now_us())
}

test "lesser records don't move a critical answer, write or erase by a microsecond" (seed: u64) {
  expect critical_timeline(seed, lesser_per_cycle: 3)
    == critical_timeline(seed, lesser_per_cycle: 0)
}
