// Runs the same critical faults with and without a flood of lesser ones, through several startups.

import faultmem { Config, FaultMemory, Priority, Record, Refusal }
import random
import faultmem/flash { Flash, SlotBytes, slot_size }
import faultmem/simulated { Rig, SimulatedFlash }
import ./controller { does_succeed }
import ./settings { Scenario, draw_settings, redraw_codes, redraw_retention, write_us }

// The calls that wait for erases take longer if there are lesser records. They're given this long.
const standstill_us = 100_000

type Event =
  | wrote(Size)
  | erased(Size)
  | accepted
  | refused(Refusal)
  | worn_out
  | found(List<Record>)
  | forgot(Int)

// What's left of a write that failed or was cut short.
type Remains = nothing | garbage | whole | one_bit_at_1

// It dies in the write after this many.
data Capacitor { writes: Int, last: Remains }

port Timeline {
  note(event: Event)

  // Lesser records' sectors may be erased only at a standstill.
  set_standstill(is_standing: Bool)
  set_capacitor(capacitor: Capacitor?)
  wear_out_slot(address: Size, remains: Remains)
}

// Notes the time of each write to the critical records' sectors, and of each erase but the ones
// that a standstill makes for lesser records.
//
// It spoils writes by itself. The chip would draw what's left of them, and draw differently once it
// had torn a lesser record.
type Spy {
  config: Config,
  is_standing: Bool = false,
  capacitor: Capacitor? = none,
  worn_slots: Map<Size, Remains> = Map(),
  events: List<(Int, Event)> = [],
}

Spy is Timeline {
  fn note(edit self, event: Event) { @events.push((Rig.now_us(), event)) }
  fn set_standstill(edit self, is_standing: Bool) { @is_standing = is_standing }
  fn set_capacitor(edit self, capacitor: Capacitor?) { @capacitor = capacitor }
  fn wear_out_slot(edit self, address: Size, remains: Remains) { @worn_slots[address] = remains }
}

Spy is Flash {
  forward read, pause_erase, poll_erase

  fn write(edit self, address: Size, bytes: SlotBytes) {
    // A real controller would have stopped.
    if Rig.is_dead() { return }

    if address / @config.sector_size < @config.priorities.critical.sectors {
      @events.push((Rig.now_us(), :wrote(address)))
    }

    dying = if @capacitor is some(left) and left.writes == 0 { left.last } else { none }
    match @worn_slots.get(address) else dying else Remains.whole {
      :nothing => Rig.wait(write_us)
      :garbage => Flash.write(address, [0; slot_size])
      :whole => Flash.write(address, bytes)
      :one_bit_at_1 => {
        // It's a bit of the CRC, so any byte of the slot can decide whether that changes it.
        var torn = bytes
        torn[27] |= 1
        Flash.write(address, torn)
      }
    }

    if dying is not none { Rig.power_off() }
    if edit @capacitor is some(left) { left.writes -= 1 }
  }

  fn start_erase(edit self, sector: Size) {
    if sector < @config.priorities.critical.sectors or not @is_standing {
      @events.push((Rig.now_us(), :erased(sector)))
    }

    Flash.start_erase(sector)
  }
}

// Only `lesser_rng` is drawn from more often if there are lesser faults.
type Driver {
  config: Config,
  scenario: Scenario,
  rng: random.Rng,
  lesser_rng: random.Rng,
  lesser_per_cycle: Int,
}

fn expect_same_timeline(seed: u64, scenario: Scenario) {
  expect critical_timeline(seed, scenario, lesser_per_cycle: 3)
    == critical_timeline(seed, scenario, lesser_per_cycle: 0)
}

fn critical_timeline(seed: u64, scenario: Scenario, lesser_per_cycle: Int) -> List<(Int, Event)> {
  var rng = random.new(seed)
  (config, chip) = draw_settings(edit rng)
  var driver = Driver { config, scenario, rng, lesser_rng: random.new(seed +% 1), lesser_per_cycle }

  var spy = Spy { config }
  with Flash, Rig = SimulatedFlash.new(chip), Flash, Timeline = edit spy {
    for _ in 0..6 {
      if scenario.is_worn { driver.wear() }
      if scenario.has_drives { redraw_retention(edit driver.config, edit driver.rng) }
      if scenario.has_updates { redraw_codes(edit driver.config, edit driver.rng) }
      driver.run()
    }
  }

  spy.events
}

fn Driver.run(edit self) {
  Rig.power_on()
  var memory = FaultMemory.open(@config)
  Timeline.note(:found(copy memory.records(:critical)))

  if @rng.below(2) == 0 { @stand_still(edit memory) }
  for _ in 0..@rng.below(400) {
    if @rng.below(80) == 0 { @stand_still(edit memory) } else { @cycle(edit memory) }
    if @scenario.has_drives and @rng.below(20) == 0 { @park(edit memory) }
    if @scenario.has_dips and @rng.below(15) == 0 { memory = @dip(memory) }
  }

  @shut_down(memory)
}

fn Driver.stand_still(edit self, edit memory: FaultMemory) {
  end_us = begin_standstill()
  is_done = does_succeed(() => {
    if @rng.below(2) == 0 { memory.flush() } else { memory.clear(Priority.all[@rng.below(3)]) }
  })

  end_standstill(end_us)
  expect is_done or @scenario.is_worn
  if not is_done { Timeline.note(:worn_out) }
}

// Ends a drive, or clears a critical code.
fn Driver.park(edit self, edit memory: FaultMemory) {
  end_us = begin_standstill()
  code = u32(@rng.below(@config.priorities.critical.codes))
  event = {
    if @rng.below(4) == 0 {
      Event.forgot(Int(memory.clear_code(:critical, code)))
    } else {
      Event.forgot(memory.end_drive().critical)
    }
  } catch _ {
    Event.worn_out
  }

  end_standstill(end_us)
  expect event != :worn_out or @scenario.is_worn
  Timeline.note(event)
  Timeline.note(:found(copy memory.records(:critical)))
}

fn Driver.cycle(edit self, edit memory: FaultMemory) {
  end_us = Rig.now_us() + 2 * @config.budget.erase_wait_us + 8 * write_us
  for _ in 0..@lesser_per_cycle {
    priority = if @lesser_rng.below(2) == 0 { Priority.warning } else { :info }
    memory.report(priority, u32(@lesser_rng.below(8))) catch _ {}
  }

  for _ in 0..max(@rng.below(9) - 6, 0) {
    code = u32(@rng.below(@config.priorities.critical.codes + 1))
    verdict = {
      memory.report(:critical, code)
      Event.accepted
    } catch refusal {
      Event.refused(refusal)
    }

    Timeline.note(verdict)
  }

  memory.tick()
  wait_until(end_us)
}

// The warning lasts as long in both runs, however many lesser records the plan writes.
fn Driver.dip(self, take memory: FaultMemory) -> FaultMemory {
  end_us = Rig.now_us() + @config.budget.capacitor_us
  halted = memory.power_failing()
  wait_until(end_us)
  next = halted.carry_on()
  Timeline.note(:found(copy next.records(:critical)))
  next
}

// The supply fails with no warning, or on a capacitor that may die in any of the plan's writes.
fn Driver.shut_down(edit self, take memory: FaultMemory) {
  end_us = Rig.now_us() + standstill_us
  if @rng.below(4) > 0 {
    writes = @rng.below(@config.budget.capacitor_us / write_us + 1)

    // If the first note's slot is worn, the second has to carry its counts of lesser records.
    last = Remains.all[@rng.below(if @scenario.is_worn { 3 } else { 4 })]
    Timeline.set_capacitor(Capacitor { writes, last })
    _ = memory.power_failing()
    Timeline.set_capacitor(none)
  }

  Rig.power_off()
  Rig.power_on()
  wait_until(end_us)
}

// Only the critical records' flash wears, so a flush or a clear has the same answer in both runs.
fn Driver.wear(edit self) {
  sectors = @config.priorities.critical.sectors
  if @rng.below(6) == 0 { Rig.wear_out_sector(@rng.below(sectors)) }
  for _ in 0..@rng.below(6) {
    address = @rng.below(sectors * @config.sector_size / slot_size) * slot_size
    Timeline.wear_out_slot(address, if @rng.below(2) == 0 { :nothing } else { :garbage })
  }
}

// Returns when it's to end.
fn begin_standstill() -> Int {
  Timeline.set_standstill(true)
  Rig.now_us() + standstill_us
}

fn end_standstill(end_us: Int) {
  wait_until(end_us)
  Timeline.set_standstill(false)
}

fn wait_until(end_us: Int) {
  expect Rig.now_us() <= end_us
  Rig.wait(end_us - Rig.now_us())
}

test "lesser records don't move a critical answer, write or erase by a microsecond" (seed: u64) {
  set_time_limit(120s)
  for is_worn in [false, true] { expect_same_timeline(seed, Scenario { is_worn }) }
}

test "lesser records don't change critical ages, what's forgotten, or when that's written" (
  seed: u64,
) {
  set_time_limit(120s)
  for is_worn in [false, true] {
    expect_same_timeline(seed, Scenario { is_worn, has_drives: true })
  }
}

test "lesser records don't make it take longer to carry on, or change what follows" (seed: u64) {
  set_time_limit(120s)
  (is_worn, has_drives) = (seed % 2 == 0, seed % 4 < 2)
  expect_same_timeline(seed, Scenario { is_worn, has_drives, has_dips: true })
}

test "lesser records beyond their codes change nothing for critical ones either" (seed: u64) {
  set_time_limit(120s)
  (is_worn, has_drives) = (seed % 2 == 0, seed % 4 < 2)
  expect_same_timeline(seed, Scenario { is_worn, has_drives, has_updates: true })
}
