// Watches the writes on their way to the chip, and notes which counts have reached the flash.
//
// It reads the bytes by the format's description, and shares no code with the fault memory.

import faultmem { Config, Priority }
import faultmem/flash { Flash, SlotBytes }
import faultmem/simulated { Rig }

pub port Witness {
  // Returns the highest count of this fault that was written whole, in a sector that was sealed
  // then or later. It's 0 if there was none.
  saved_count(priority: Priority, code: u32) readonly -> Int

  // For when a record has been cleared or forgotten.
  forget(priority: Priority, code: u32)
}

pub type Watcher {
  config: Config,
  sealed: Set<Int> = Set(),
  // The codes and counts in each sector that has yet to be sealed.
  copies: Map<Int, List<(u32, u32)>> = Map(),
  saved: Map<(Priority, u32), Int> = Map(),
}

pub fn Watcher.new(config: Config) -> Watcher { Watcher { config } }

pub Watcher is Witness {
  fn saved_count(self, priority: Priority, code: u32) -> Int { @saved.get((priority, code)) else 0 }
  fn forget(edit self, priority: Priority, code: u32) { _ = @saved.swap_remove((priority, code)) }
}

pub Watcher is Flash {
  forward read, pause_erase, poll_erase

  fn write(edit self, address: Size, bytes: SlotBytes) {
    Flash.write(address, bytes)
    if Flash.read(address) != bytes { return }

    sector = address / @config.sector_size
    edit copies = @copies.get_or_insert(sector, [])
    if bytes[26] == 'R' { copies.push((bytes.load_le32(0), bytes.load_le32(4))) }
    if bytes[26] == 'G' { @sealed.add(sector) }
    if not @sealed.has(sector) { return }

    for (code, count) in replace(edit copies, []) {
      edit saved = @saved.get_or_insert((owner(@config, sector), code), 0)
      saved = max(saved, Int(count))
    }
  }

  fn start_erase(edit self, sector: Size) {
    if Rig.is_dead() { return }

    _ = @sealed.swap_remove(sector)
    _ = @copies.swap_remove(sector)
    Flash.start_erase(sector)
  }
}

fn owner(config: Config, sector: Int) -> Priority {
  var end = 0
  for priority in Priority.all {
    end += config.priorities.get(priority).sectors
    if sector < end { return priority }
  }

  panic("wrote past the last sector")
}
