// Claims that reach into the chip's driver, and so are made here with one that only gives answers.
// On the fault memory's own methods they'd bind every user's driver too.

import ./faultmem { FaultMemory, Priority, Snapshot }
import ./flash { Flash, SlotBytes, erased_slot }

// It can give any run of answers, right or wrong.
pub data AnyFlash { reads: List<SlotBytes>, polls: List<Flash.poll_erase>, calls: u32 }

AnyFlash is Flash {
  fn read(self, _address: Size) -> SlotBytes { @reads.get(@calls) else erased_slot }
  fn write(edit self, _address: Size, _bytes: SlotBytes) { @calls = @calls +% 1 }
  fn start_erase(self, _sector: Size) {}
  fn pause_erase(self) {}

  fn poll_erase(edit self) -> Flash.poll_erase {
    @calls = @calls +% 1
    @polls.get(@calls) else :done
  }
}

pub fn report_returns(
  edit memory: FaultMemory,
  edit chip: AnyFlash,
  priority: Priority,
  code: u32,
  snapshot: Snapshot,
) {
  claim never panics
  claim terminates

  with Flash = edit chip {
    memory.report(priority, code, snapshot) catch _ {}
  }
}

pub fn tick_returns(edit memory: FaultMemory, edit chip: AnyFlash) {
  claim never panics except [FaultMemory.count_tick]
  claim terminates

  with Flash = edit chip { memory.tick() }
}

pub fn the_plan_returns(take memory: FaultMemory, edit chip: AnyFlash) {
  claim never panics
  claim terminates

  with Flash = edit chip { _ = memory.power_failing() }
}

// Makes every call but `open`.
pub fn only_open_allocates(
  take memory: FaultMemory,
  edit chip: AnyFlash,
  priority: Priority,
  code: u32,
  snapshot: Snapshot,
) {
  claim never allocates

  with Flash = edit chip {
    memory.report(priority, code, snapshot) catch _ {}
    memory.tick()
    memory.flush() catch _ {}
    _ = memory.end_drive() catch _ {}
    memory.clear(priority) catch _ {}
    _ = memory.clear_code(priority, code) catch _ {}
    _ = (memory.records(priority).size, memory.needs_flush(), memory.plan())
    _ = memory.power_failing().carry_on()
  }
}

// A dip loses no report and counts none twice, whatever the chip does.
pub fn a_dip_changes_no_record(take memory: FaultMemory, edit chip: AnyFlash) -> FaultMemory {
  claim every priority: Priority { result.records(priority) == (old memory).records(priority) }

  with Flash = edit chip { memory.power_failing().carry_on() }
}
