// Runs the same critical faults with and without a flood of lesser ones.

import faultmem { Allotment, Budget, ByPriority, Config, FaultMemory, Priority }
import random
import faultmem/flash { Flash, SlotBytes }
import faultmem/simulated { Chip, Rig, SimulatedFlash }

const sector_size = 1024
const cycle_us = 20_000

type Event = wrote(Size) | erased(Size) | accepted | refused

// Notes the time of each write to the critical records' sectors, and of every erase.
type Spy { events: List<(Int, Event)> = [] }

Spy is Flash {
  forward read, pause_erase, poll_erase

  fn write(edit self, address: Size, bytes: SlotBytes) {
    if address < 2 * sector_size { @events.push((Rig.now_us(), :wrote(address))) }
    Flash.write(address, bytes)
  }

  fn start_erase(edit self, sector: Size) {
    @events.push((Rig.now_us(), :erased(sector)))
    Flash.start_erase(sector)
  }
}

fn critical_timeline(seed: u64, lesser_per_cycle: Int) -> List<(Int, Event)> {
  var rng = random.new(seed), lesser_rng = random.new(seed +% 1)
  allotment = Allotment { codes: 5, hold_ticks: u32(rng.below(8)) }
  config = Config {
    sector_size,
    budget: Budget { capacitor_us: u32(500 + rng.below(4000)), write_us: 100, erase_wait_us: 3000 },
    priorities: ByPriority { critical: allotment, warning: allotment, info: allotment },
  }

  var spy = Spy {}, verdicts = List<(Int, Event)>()
  chip = Chip { sector_size, sectors: 6, write_us: 100, erase_us: 3000 }
  with Flash, Rig = SimulatedFlash.new(chip), Flash = edit spy {
    var memory = FaultMemory.open(config)
    for _ in 0..rng.below(400) {
      for _ in 0..lesser_per_cycle {
        priority = if lesser_rng.below(2) == 0 { Priority.warning } else { :info }
        memory.report(priority, u32(lesser_rng.below(8))) catch _ {}
      }

      for _ in 0..max(rng.below(9) - 6, 0) {
        code = u32(rng.below(6))
        verdict = {
          memory.report(:critical, code)
          Event.accepted
        } catch _ {
          Event.refused
        }

        verdicts.push((Rig.now_us(), verdict))
      }

      memory.tick()
      Rig.wait(cycle_us - Rig.now_us() % cycle_us)
    }

    _ = memory.power_failing()
  }

  // The plan's last note comes after the lesser records.
  _ = spy.events.pop()
  verdicts + spy.events
}

test "lesser records don't move a critical answer, write or erase by a microsecond" (seed: u64) {
  expect critical_timeline(seed, lesser_per_cycle: 3)
    == critical_timeline(seed, lesser_per_cycle: 0)
}
