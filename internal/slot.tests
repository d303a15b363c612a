import codec
import ../flash { erased_slot }

const sample = Slot.record(Record { code: 0xc0035, count: 7, snapshot: [0xab; snapshot_size] })

test "every slot reads back as it was written" (slot: Slot) { expect decode(encode(slot)) == slot }

test "neither an erased slot nor a zeroed one holds anything" {
  expect decode(erased_slot) is none and decode([0; slot_size]) is none
}

test "any one or two flipped bits are caught" {
  for first in 0..slot_size * 8 {
    var once = encode(sample)
    once[first / 8] ^= u8(1) << (first % 8)
    expect decode(once) is none

    for second in 0..first {
      var twice = copy once
      twice[second / 8] ^= u8(1) << (second % 8)
      expect decode(twice) is none
    }
  }
}

// These bytes were worked out by a separate program, from the comment at the top of slot.stet.
test "the format of a saved record doesn't change" {
  expect codec.hex(encode(sample))
    == "35000c0007000000abababababababababababababababab000052966e38118e"
}
