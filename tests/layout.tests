// Sector sizes that can't work, and flash that was laid out differently before an update.

import faultmem { Allotment, ByPriority, Config, FaultMemory, Priority, SizeNeeded }
import random
import faultmem/flash { Flash, SlotBytes, slot_size }
import faultmem/simulated { Chip, Rig, SimulatedFlash }
import ./controller { chip, config, listed, restart, run_cycles, run_plan, start }
import ./small

// It makes each of its sectors from this many of the chip's.
type Grouping { sectors: Size }

Grouping is Flash {
  forward read, write, pause_erase, poll_erase

  fn start_erase(self, sector: Size) {
    for part in 0..@sectors {
      while Flash.poll_erase() == :busy {}
      Flash.start_erase(sector * @sectors + part)
    }
  }
}

// The second run has moved to sector 1 and erased sector 0, so no large sector begins with a seal.
test "a much larger sector size is refused, and changes nothing" {
  with Flash, Rig = SimulatedFlash.new(Chip { ..chip, sectors: 48 }) {
    var memory = start()
    memory.report(:critical, 1)
    memory.report(:warning, 1)
    memory.flush()
    memory = restart()
    memory.flush()
    run_plan(memory)

    before = (Rig.writes(), Rig.erases_by_sector())
    with Flash = Grouping { sectors: 8 } {
      expect restart(Config { ..config, sector_size: 32_768 }) fails :other_layout
    }

    expect (Rig.writes(), Rig.erases_by_sector()) == before
    next = restart()
    expect next.last_shutdown is :finished(_)
    expect listed(next, :critical) == "1:1/0" and listed(next, :warning) == "1:1/0"
  }
}

// It notes a write or an erase, and doesn't pass it on.
type ReadOnly { is_touched: Bool = false }

ReadOnly is Flash {
  forward read, pause_erase, poll_erase

  fn write(edit self, _address: Size, _bytes: SlotBytes) { @is_touched = true }
  fn start_erase(edit self, _sector: Size) { @is_touched = true }
}

fn draw_layout(edit rng: random.Rng) -> Config {
  allotment = Allotment { codes: 1, hold_ticks: 0 }
  var priorities = ByPriority { critical: allotment, warning: allotment, info: allotment }
  for priority in Priority.all { priorities.get(priority).sectors = u16(2 + rng.below(3)) }
  slots = if rng.below(2) == 0 { 16 << rng.below(5) } else { 13 + rng.below(244) }
  Config { ..config, sector_size: u32(slots * slot_size), priorities }
}

fn bytes_covered(settings: Config) -> Int {
  Priority.all.sum(priority => Int(settings.priorities.get(priority).sectors))
    * settings.sector_size
}

test "no startup takes flash to be new if another layout's sector begins in it" (seed: u64) {
  var rng = random.new(seed)
  earlier = draw_layout(edit rng)
  later = if rng.below(10) == 0 { earlier } else { draw_layout(edit rng) }
  sectors = max(bytes_covered(earlier), bytes_covered(later)).ceil_div(earlier.sector_size)
  drawn_chip = Chip { ..chip, sector_size: earlier.sector_size, sectors, erase_us: 100 }
  with Flash, Rig = SimulatedFlash.new(drawn_chip) {
    // Each restart moves the critical records, and each flush erases their next sector.
    for _ in 0..=rng.below(6) {
      var memory = restart(earlier)
      memory.report(Priority.all[rng.below(3)], 1)
      memory.flush()
    }

    // A sector that's been put to use has a 'G' in its first slot.
    is_in_sight = List
      .filled_by(sectors, sector => sector * earlier.sector_size)
      .any(address => address < bytes_covered(later) and Flash.read(address)[26] == 'G')

    var watcher = ReadOnly {}
    with Flash = edit watcher {
      if earlier == later {
        expect restart(later).last_shutdown != :first_start
      } else if is_in_sight {
        expect restart(later) fails :other_layout
      } else {
        expect restart(later).last_shutdown == :first_start
      }
    }

    expect watcher.is_touched == (earlier == later or not is_in_sight)
  }
}

test "a sector size that can't work is refused" {
  with Flash, Rig = SimulatedFlash.new(small.chip) {
    expect FaultMemory.open(Config {
      ..small.config,
      sector_size: each(u32(1000), 1 << 21),
    }) fails :bad_sector_size

    needed = SizeNeeded { priority: :critical, bytes: 800 }
    too_small = Config { ..small.config, sector_size: 768 }
    expect FaultMemory.open(too_small) fails :sector_too_small(needed)
  }
}

test "a config that doesn't match the flash is refused, and nothing is lost" {
  with Flash, Rig = SimulatedFlash.new(small.chip) {
    var memory = small.start()
    for code in 0..2 { memory.report(:info, u32(code)) }
    run_cycles(edit memory, 21)

    var changed = small.config
    changed.priorities.critical.sectors = 3
    expect restart(changed) fails :other_layout
    expect listed(restart(small.config), :info) == "0:1/0 1:1/0"
  }
}
