import codec
import ../flash { erased_slot }

const sample = Slot.record(Record { code: 0xc0035, count: 7, snapshot: [0xab; snapshot_size] })

test "every slot reads back as it was written" (slot: Slot) { expect decode(encode(slot)) == slot }

test "neither an erased slot nor a zeroed one holds anything" {
  expect decode(erased_slot) is none and decode([0; slot_size]) is none
}

test "any one or two flipped bits are caught" {
  for first in 0..slot_size * 8 {
    var once = encode(sample)
    once[first / 8] ^= u8(1) << (first % 8)
    expect decode(once) is none

    for second in 0..first {
      var twice = copy once
      twice[second / 8] ^= u8(1) << (second % 8)
      expect decode(twice) is none
    }
  }
}

// These bytes were worked out by a separate program, from the comment at the top of slot.stet.
test "the format of a saved record doesn't change" {
  expect codec.hex(encode(sample))
    == "35000c0007000000abababababababababababababababab000052966e38118e"
}

test "the formats of an age and of a drive's end don't change" {
  aged = Record { code: 0xc0035, count: 7, snapshot: [0xab; snapshot_size], age: 200 }
  expect codec.hex(encode(:record(aged)))
    == "35000c0007000000ababababababababababababababababc80052c9a72b6588"
  expect codec.hex(encode(:drive_ended))
    == "000000000000000000000000000000000000000000000000000045d7d72e92e2"
}

// A change here would lose every record at the first startup after an update, or its account.
test "the formats of the other slots don't change" {
  layout = Layout { sector_size: 4096, first_sector: 3, sectors: 5 }
  expect codec.hex(encode(:seal(Seal { generation: 0x1_0000_0002, layout })))
    == "020000000100000000100000030000000500000000000000000047cc92d625de"

  note = PlanNote {
    waiting: Counts { critical: 1, warning: 2, info: 3 },
    planned: Counts { critical: 4, warning: 5, info: 6 },
    stage: :old_last_note(Counts { critical: 7, warning: 8, info: 9 }),
    next_slots: Counts { critical: 10, warning: 11, info: 12 },
    is_spare_erased: false,
  }

  expect codec.hex(encode(:plan_note(note)))
    == "0100020003000400050006000700080009000a000b000c00010050e8eeec24ce"
  expect codec.hex(encode(:plan_note(PlanNote { ..note, stage: :first_note })))
    == "0100020003000400050006000000000000000a000b000c00000050b4dedb0ad4"
  expect codec.hex(encode(:plan_note(PlanNote { ..note, stage: :second_note(0x1_0007) })))
    == "0100020003000400050006000100070001000a000b000c000000504f7d1a68d0"
  expect codec.hex(encode(:short_second_note(0x1_0007)))
    == "0700010000000000000000000000000000000000000000000000433370ee05e2"
  expect codec.hex(encode(:started))
    == "00000000000000000000000000000000000000000000000000005350f7d1a4e4"
}
