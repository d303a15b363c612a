// Claims about several calls, and claims that reach into the chip's driver. Those are made here
// with one that only gives answers, since on the fault memory's own methods they'd bind every
// user's too.

import ./faultmem { FaultMemory, Priority, Progress, Snapshot }
import ./flash { Flash, SlotBytes, erased_slot }
import ./internal/budget { total, write_times, writes_in_a_call }

// It can give any run of answers, right or wrong.
pub data AnyFlash { reads: List<SlotBytes>, polls: List<Flash.poll_erase>, calls: u32 }

AnyFlash is Flash {
  fn read(self, _address: Size) -> SlotBytes { @reads.get(@calls) else erased_slot }
  fn write(edit self, _address: Size, _bytes: SlotBytes) { @calls = @calls +% 1 }
  fn start_erase(self, _sector: Size) {}
  fn pause_erase(self) {}

  fn poll_erase(edit self) -> Flash.poll_erase {
    @calls = @calls +% 1
    @polls.get(@calls) else :done
  }
}

pub fn report_returns(
  edit memory: FaultMemory,
  edit chip: AnyFlash,
  priority: Priority,
  code: u32,
  snapshot: Snapshot,
) {
  claim never panics
  claim terminates

  with Flash = edit chip {
    memory.report(priority, code, snapshot) catch _ {}
  }
}

pub fn tick_returns(edit memory: FaultMemory, edit chip: AnyFlash) {
  claim never panics except [FaultMemory.count_tick]
  claim terminates

  with Flash = edit chip { memory.tick() }
}

pub fn the_plan_returns(take memory: FaultMemory, edit chip: AnyFlash) {
  claim never panics
  claim terminates

  with Flash = edit chip { _ = memory.power_failing() }
}

// Makes every call but `open`.
pub fn only_open_allocates(
  take memory: FaultMemory,
  edit chip: AnyFlash,
  priority: Priority,
  code: u32,
  snapshot: Snapshot,
) {
  claim never allocates

  with Flash = edit chip {
    memory.report(priority, code, snapshot) catch _ {}
    memory.tick()
    memory.flush() catch _ {}
    _ = memory.end_drive() catch _ {}
    memory.clear(priority) catch _ {}
    _ = memory.clear_code(priority, code) catch _ {}
    _ = (memory.records(priority).size, memory.needs_flush(), memory.plan())
    _ = memory.power_failing().carry_on()
  }
}

// A dip loses no report and counts none twice, whatever the chip does.
pub fn a_dip_changes_no_record(take memory: FaultMemory, edit chip: AnyFlash) -> FaultMemory {
  claim every priority: Priority { result.records(priority) == (old memory).records(priority) }

  with Flash = edit chip { memory.power_failing().carry_on() }
}

// The warning comes just as a report or a tick begins. If the plan has any record to write, both
// are over before the capacitor is, even with each of the driver's operations at its slowest.
pub fn a_call_and_the_plan_fit_the_capacitor(
  take memory: FaultMemory,
  fault: (Priority, u32, Snapshot)?,
) -> Progress {
  spec stated = (old memory).stated_budget()
  claim total(result.planned) == 0
    or write_times() * stated.write_us + Flash.pause_erase.calls.size * stated.erase_wait_us
      <= stated.capacitor_us

  match fault {
    some((priority, code, snapshot)) => memory.report(priority, code, snapshot) catch _ {}
    none => memory.tick()
  }

  // The budget keeps two writes' time for the call, and one wait for the call and the plan to
  // share.
  prove write_times() <= writes_in_a_call
  spec is_erasing = memory.is_in_erase()
  progress = memory.power_failing().progress
  prove Flash.pause_erase.calls.size <= Int(is_erasing)
  progress
}
