// Reads what the last run left in flash, and gets erased space ready for this one.

import ../flash { Flash }
import ./area { Area }
import ./config { Config, OpenError, layout }
import ./critical
import ./lesser
import ./log { Log }
import ./record { ByPriority, Priority }

// This only reads, so a config that doesn't match the flash destroys nothing.
pub fn load(config: Config) -> ByPriority<Area> fails OpenError {
  claim if succeeds { critical.is_covered(result.critical, config.budget) }
  claim if succeeds { result.critical.table.waiting == 0 }
  claim Flash.write never called and Flash.start_erase never called

  config.validate()

  // The supply may have come back before the last run's erase had ended.
  while Flash.poll_erase() == :busy {}

  ByPriority {
    critical: load_area(config, :critical, critical.min_free(config.priorities.critical.codes)),
    warning: load_area(config, :warning, lesser.min_free(config.priorities.warning.codes)),
    info: load_area(config, :info, lesser.min_free(config.priorities.info.codes)),
  }
}

fn load_area(config: Config, priority: Priority, min_free: Int) -> Area fails OpenError {
  allotment = config.priorities.get(priority)
  log = Log.find(layout(config, priority), u16(min_free)) catch _ { fail :other_layout }
  Area.load(log, allotment.codes, allotment.hold_ticks) catch _ { fail :too_many_records(priority) }
}

// A write or an erase that was cut short can leave cells that read as erased but aren't fit to be
// written, so every log moves. One that can't has no erased space, but its records are still there.
pub fn prepare(edit areas: ByPriority<Area>) {
  _ = areas.critical.move_now()
  _ = areas.warning.move_now()
  _ = areas.info.move_now()
}
