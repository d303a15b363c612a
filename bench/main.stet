// Times the package's own work, on a flash that's just memory, at a usual size and at the largest.

import faultmem { Allotment, Budget, ByPriority, Config, FaultMemory, Priority }
import faultmem/flash { Flash, SlotBytes, erased_slot, slot_size }

const reports = 20_000_000
const drives = 4000
const dips = 100_000

type InstantFlash { slots_per_sector: Size, slots: List<SlotBytes> }

InstantFlash is Flash {
  fn read(self, address: Size) -> SlotBytes { @slots[address / slot_size] }
  fn write(edit self, address: Size, bytes: SlotBytes) { @slots[address / slot_size] = bytes }

  fn start_erase(edit self, sector: Size) {
    @slots[sector * @slots_per_sector..(sector + 1) * @slots_per_sector].fill(erased_slot)
  }

  fn pause_erase(self) {}
  fn poll_erase(self) -> Flash.poll_erase { :done }
}

fn main() {
  measure(sector_size: 4096, codes: 29)
  measure(sector_size: 1 << 20, codes: 8189)
}

fn measure(sector_size: u32, codes: u16) {
  Console.print("{codes} codes at each priority, in sectors of {sector_size} bytes")
  allotment = Allotment { codes, hold_ticks: 1000 }
  config = Config {
    sector_size,
    budget: Budget { capacitor_us: 100_000, write_us: 1, erase_wait_us: 0 },
    priorities: ByPriority { critical: allotment, warning: allotment, info: allotment },
  }

  slots_per_sector = Int(sector_size) / slot_size
  slots = List.filled(6 * slots_per_sector, erased_slot)
  with Flash = InstantFlash { slots_per_sector, slots } {
    var start = Clock.monotonic()
    var memory = FaultMemory.open(config)
    print_time("a first start", start, 1)

    start = Clock.monotonic()
    for n in 0..reports { memory.report(:critical, u32(n % codes)) }
    print_time("a repeat", start, reports)

    start = Clock.monotonic()
    for n in 0..reports {
      memory.report(:critical, u32(n % codes))
      memory.tick()
    }

    print_time("a report and a tick", start, reports)

    for priority in Priority.all {
      for code in 0..codes { memory.report(priority, u32(code)) }
    }

    start = Clock.monotonic()
    saved = memory.power_failing().progress.saved
    print_time("a record of the plan", start, Int(saved.critical) + saved.warning + saved.info)

    start = Clock.monotonic()
    var next = FaultMemory.open(config)
    print_time("a startup", start, 1)
    if next.records(:critical).sum(record => Int(record.count)) != 2 * reports + Int(codes) {
      panic("reports were lost")
    }

    start = Clock.monotonic()
    for _ in 0..drives { _ = next.end_drive() }
    print_time("the end of a drive", start, drives)

    start = Clock.monotonic()
    for _ in 0..dips { next = next.power_failing().carry_on() }
    print_time("a dip", start, dips)

    _ = next.power_failing()
    var reserving = copy config
    for priority in Priority.all { reserving.priorities.get(priority).reserve = codes / 2 }
    start = Clock.monotonic()
    next = FaultMemory.open(reserving)
    print_time("a startup after those", start, 1)

    start = Clock.monotonic()
    forgotten = next.end_drive()
    print_time("an end that forgets", start, 1)

    start = Clock.monotonic()
    was_there = next.clear_code(:critical, u32(codes) - 1)
    print_time("clearing a code", start, 1)
    if forgotten.critical != codes / 2 or not was_there { panic("the wrong records went") }
  }
}

fn print_time(what: Str, start: MonotonicTime, count: Int) {
  nanoseconds = (Clock.monotonic() - start).float_seconds() * 1e9 / F64(count)
  Console.print("  {what.pad_end(22)}{nanoseconds.to_fixed(1).pad_start(12)} ns")
}
