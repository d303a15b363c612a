// Opens flash that was written by the version whose last note came after the lesser records.

import codec
import faultmem { Counts, FaultMemory, Priority, Progress }
import faultmem/flash { Flash, erased_slot }
import faultmem/simulated { Rig, SimulatedFlash }
import ./small

with Flash, Rig = SimulatedFlash.new(small.chip)

// That version's writes, in order: three seals, a note, a record at each priority, and a note.
const old_writes: List<(Int, Text)> = [
  (0, "0100000000000000000400000000000002000000000000000000475fa4803be2"),
  (2048, "0100000000000000000400000200000002000000000000000000475d5e9df4dc"),
  (4096, "010000000000000000040000040000000200000000000000000047aa2657a0e2"),
  (32, "010001000100010001000100000000000000020001000100000050f1d90ee4dc"),
  (64, "010000000100000000000000000000000000000000000000000052cb16577de0"),
  (2080, "0200000001000000000000000000000000000000000000000000522ba1149fe4"),
  (4128, "0300000001000000000000000000000000000000000000000000528b332ac1e4"),
  (96, "010001000100010001000100010001000100040002000200010050d4a40a42de"),
]

test "an earlier version's plan has the same records and account, wherever it stopped" {
  writes = each(4..=8)
  for (address, hex) in old_writes[..writes] {
    var bytes = erased_slot
    bytes.copy_from(codec.from_hex(hex) else panic("it isn't hex"))
    Flash.write(address, bytes)
  }

  one_each = Counts { critical: 1, warning: 1, info: 1 }
  saved = Counts { critical: u16(writes > 4), warning: u16(writes > 5), info: u16(writes > 6) }
  progress = Progress { waiting: one_each, planned: one_each, saved }

  memory = FaultMemory.open(small.config)
  expect memory.last_shutdown
    == if writes == 8 { :finished(progress) } else { :cut_short(progress) }
  expect memory.needs_flush() == (writes < 8)
  for at, priority in Priority.all {
    expect memory.records(priority)
        .map(record => (Int(record.code), Int(record.count), Int(record.age)))
      == List.filled(saved.get(priority), (at + 1, 1, 0))
  }
}
