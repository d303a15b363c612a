// How a fault memory is set up, and how that's laid out in flash.

import ../flash { slot_size }
import ./budget { Budget }
import ./lesser
import ./log { max_slots }
import ./record { ByPriority, Priority }
import ./retention { AgeLimit, Retention }
import ./slot { Layout }
import ./space
import ./table { Capacity }

pub data Config {
  // The bytes that one erase clears. It's a multiple of 32, up to 1 MiB.
  sector_size: u32,
  budget: Budget,
  // Each priority has sectors of its own. They follow one another from sector 0, critical first.
  priorities: ByPriority<Allotment>,
}

pub data Allotment {
  // New fault codes are refused while there are this many records. Lowering it loses none.
  codes: Capacity,
  // How long a record waits for repeats before it's written.
  hold_ticks: u32,
  // With more sectors, each one wears more slowly.
  sectors: SectorCount = 2,
  // The end of a drive forgets the records that are already this old.
  age_limit: AgeLimit? = none,
  // It also forgets the oldest, but none of age 0, until this many places are free for new codes.
  reserve: u16 = 0,
}

pub type SectorCount = u16 where it >= 2

pub type OpenError =
  | bad_sector_size
  | sector_too_small(SizeNeeded)
  | other_layout
  | too_many_records(Priority)
  | reserve_too_large(Priority)

pub data SizeNeeded { priority: Priority, bytes: Int }

OpenError is Shown {
  fn text(self) -> Text {
    match self {
      :bad_sector_size => "sector_size has to be a multiple of 32, up to 1 MiB"
      :sector_too_small(needed) => {
        "that many {needed.priority.name} codes need a sector_size of {needed.bytes}"
      }
      :other_layout => "the flash was written with another sector_size or number of sectors"
      :too_many_records(priority) => {
        "the flash has more {priority.name} codes than its sector_size allows"
      }
      :reserve_too_large(priority) => "the {priority.name} reserve is larger than its codes"
    }
  }
}

pub spec fn reserves_fit(config: Config) -> Bool {
  every priority: Priority {
    config.priorities.get(priority).reserve <= config.priorities.get(priority).codes
  }
}

pub fn Config.validate(self) fails OpenError {
  claim if succeeds {
    slots = @sector_size / slot_size
    space.slots_needed(@priorities.critical.codes) <= slots <= max_slots
      and lesser.slots_needed(@priorities.warning.codes) <= slots
      and lesser.slots_needed(@priorities.info.codes) <= slots
  }

  claim if succeeds { reserves_fit(self) }

  if @sector_size % slot_size != 0 or @sector_size > max_slots * slot_size { fail :bad_sector_size }

  for priority in Priority.all {
    codes = @priorities.get(priority).codes
    if not @fits(priority, capacity: codes) {
      fail :sector_too_small(SizeNeeded {
        priority,
        bytes: bytes_needed(priority, capacity: codes),
      })
    }

    if @priorities.get(priority).reserve > codes { fail :reserve_too_large(priority) }
  }
}

// Whether a sector is large enough for a table of this capacity.
pub fn Config.fits(self, priority: Priority, capacity: Capacity) -> Bool {
  @sector_size >= bytes_needed(priority, capacity)
}

fn bytes_needed(priority: Priority, capacity: Capacity) -> Int {
  is_critical = priority == :critical
  slot_size * if is_critical { space.slots_needed(capacity) } else { lesser.slots_needed(capacity) }
}

pub fn min_free(priority: Priority, capacity: Capacity) -> Int {
  if priority == :critical { space.min_free(capacity) } else { lesser.min_free(capacity) }
}

pub fn retention_for(allotment: Allotment) -> Retention {
  claim result.age_limit == allotment.age_limit and result.reserve == allotment.reserve

  Retention { age_limit: allotment.age_limit, reserve: allotment.reserve }
}

pub fn layout(config: Config, priority: Priority) -> Layout {
  first_sector: u32 = match priority {
    :critical => 0
    :warning => config.priorities.critical.sectors
    :info => u32(config.priorities.critical.sectors) + config.priorities.warning.sectors
  }

  sectors = config.priorities.get(priority).sectors
  Layout { sector_size: config.sector_size, first_sector, sectors }
}

// So making room for one priority can't erase another's records.
pub proof fn no_sector_is_shared(config: Config, one: Priority, other: Priority) {
  spec a = layout(config, one)
  spec b = layout(config, other)
  claim one == other
    or a.first_sector + a.sectors <= b.first_sector
    or b.first_sector + b.sectors <= a.first_sector
}
