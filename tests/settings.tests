// Draws the settings of a controller, and a chip to go with them, for tests of random runs.

import faultmem { AgeLimit, Allotment, Budget, ByPriority, Config, Priority }
import random
import faultmem/flash { slot_size }
import faultmem/simulated { Chip }

pub const write_us = 100

// What a random controller goes through, besides reports, ticks, flushes, clears and startups.
pub data Scenario {
  is_worn: Bool = false,
  // It ends drives and clears single codes, with limits and reserves that change between startups.
  has_drives: Bool = false,
  has_dips: Bool = false,
  // Its numbers of codes change between startups.
  has_updates: Bool = false,
}

// A sector often has not one slot more than README.md asks for.
pub fn draw_settings(edit rng: random.Rng) -> (Config, Chip) {
  erase_us = u32(200 + rng.below(4000))
  suspend_us: u32? = if rng.below(2) == 0 { 30 } else { none }
  priorities = ByPriority {
    critical: draw_allotment(edit rng),
    warning: draw_allotment(edit rng),
    info: draw_allotment(edit rng),
  }

  lesser_codes = max(priorities.warning.codes, priorities.info.codes)
  slots_needed = max(4 * Int(priorities.critical.codes) + 9, 2 * Int(lesser_codes) + 2)
  extra_slots = [0, 1, 3, rng.below(64)][rng.below(4)]
  sector_size = u32((slots_needed + extra_slots) * slot_size)
  budget = Budget {
    capacitor_us: u32(rng.below(2500)),
    write_us,
    erase_wait_us: suspend_us else erase_us,
  }

  sectors = Priority.all.sum(priority => Int(priorities.get(priority).sectors))
  chip = Chip { sector_size, sectors, write_us, erase_us, suspend_us }
  (Config { sector_size, budget, priorities }, chip)
}

// Gives each priority a new age limit and reserve, or none.
pub fn redraw_retention(edit config: Config, edit rng: random.Rng) {
  for priority in Priority.all {
    edit allotment = config.priorities.get(priority)
    allotment.age_limit = if rng.below(2) == 0 { AgeLimit.of(1 + rng.below(6)) } else { none }
    allotment.reserve = if rng.below(2) == 0 { u16(rng.below(allotment.codes + 1)) } else { 0 }
  }
}

// Gives each priority any number of codes that its sectors allow, up to 24.
pub fn redraw_codes(edit config: Config, edit rng: random.Rng) {
  slots = Int(config.sector_size) / slot_size
  for priority in Priority.all {
    most = if priority == :critical { (slots - 9) / 4 } else { (slots - 2) / 2 }
    edit allotment = config.priorities.get(priority)
    allotment.codes = u16(1 + rng.below(min(most, 24)))
    allotment.reserve = min(allotment.reserve, allotment.codes)
  }
}

fn draw_allotment(edit rng: random.Rng) -> Allotment {
  Allotment {
    codes: u16(1 + rng.below(if rng.below(4) == 0 { 24 } else { 6 })),
    hold_ticks: u32(rng.below(30)),
    sectors: u16(2 + rng.below(3)),
  }
}
