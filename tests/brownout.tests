// The supply sags as the engine cranks, so that a startup's first writes leave no trace, and then
// it fails altogether. The run after that has to be as safe as any other.

import faultmem { Budget, Config, FaultMemory }
import random
import faultmem/flash { Flash, SlotBytes }
import faultmem/simulated { Rig, SimulatedFlash }
import ./controller { restart }
import ./settings { draw_settings }
import ./small

// After the lost writes, it gets through `steps` writes and erases. The power then dies before the
// next write, or in the middle of the next erase.
type Brownout { lost_writes: Int, steps: Int }

Brownout is Flash {
  forward read, pause_erase, poll_erase

  fn write(edit self, address: Size, bytes: SlotBytes) {
    @lost_writes -= 1
    if @lost_writes >= 0 { return }

    @step()
    Flash.write(address, bytes)
  }

  fn start_erase(edit self, sector: Size) {
    Flash.start_erase(sector)
    @step()
  }
}

fn Brownout.step(edit self) {
  if @steps == 0 { Rig.power_off() }
  @steps -= 1
}

// It ends with a finished plan, which notes that the spare sector is erased.
fn first_run(config: Config) {
  var memory = FaultMemory.open(config)
  for code in 0..config.priorities.critical.codes { memory.report(:critical, u32(code)) }
  memory.flush()
  _ = memory.power_failing()
}

// The clear moves to the spare sector, so the plan's writes go there.
fn expect_a_safe_run(config: Config) {
  var memory = restart(config)
  expect memory.records(:critical).size == config.priorities.critical.codes
  memory.clear(:critical)
  memory.report(:critical, 99)
  progress = memory.power_failing().progress

  next = restart(config)
  expect next.last_shutdown == :finished(progress)
  expect next.records(:critical).map(record => (record.code, record.count)) == [(99, 1)]
}

// The first run leaves 25 slots erased.
test "a spare sector that a failed startup began to use isn't taken to be erased" {
  (lost_writes, steps) = each((1, 0), (1, 4), (25, 4))
  with Flash, Rig = SimulatedFlash.new(small.chip) {
    first_run(small.config)
    with Flash = Brownout { lost_writes, steps } { _ = restart(small.config) }
    expect_a_safe_run(small.config)
  }
}

// A startup that loses every write and then dies in an erase may leave nothing for any program to
// find, so that isn't drawn. The first run leaves at least five slots.
test "whatever a startup loses and wherever it dies, the next run is safe" (seed: u64) {
  var rng = random.new(seed)
  (drawn, chip) = draw_settings(edit rng)
  config = Config { ..drawn, budget: Budget { ..drawn.budget, capacitor_us: 10_000 } }
  with Flash, Rig = SimulatedFlash.new(chip, seed) {
    first_run(config)
    for _ in 0..=rng.below(3) {
      brownout = Brownout { lost_writes: rng.below(5), steps: rng.below(8) }
      with Flash = take brownout { _ = restart(config) }
    }

    expect_a_safe_run(config)
  }
}
