// The format of a slot in flash. Numbers are little-endian.
//
//     0..26   the contents, padded with zeros
//     26      the kind of slot
//     27..31  a CRC-32C of the bytes before it
//     31      the number of zero bits in the bytes before it
//
// The CRC catches random decay, but would pass one torn slot in 2^32. The last byte is a Berger
// code, which passes none. A torn write or erase can only leave ones where there should be zeros,
// and that makes the zeros fewer but the stored number larger.

must only panic explicitly

import crc
import ../flash { SlotBytes, slot_size }
import ./record { Counts, Record, Snapshot, snapshot_size }

// Earlier versions left a zero here.
const age_at = 24

const kind_at = 26
const crc_at = 27
const zeros_at = 31

pub type Slot =
  | record(Record)
  | seal(Seal)
  | plan_note(PlanNote)
  // The plan's second note, with just its number of writes. The rest is as in the first note.
  | short_second_note(u32)
  | started
  // Each record before it in the sector is one drive older than it was.
  | drive_ended

// Where one priority's sectors are.
pub data Layout { sector_size: u32, first_sector: u32, sectors: u32 }

// The first slot of a sector, which is written once the sector has a copy of every record.
pub data Seal { generation: u64, layout: Layout }

// The plan writes its first note before the critical records, and its second after them.
pub data PlanNote {
  waiting: Counts,
  planned: Counts,
  stage: Stage,
  // The plan's later records are in these slots and the ones after them.
  next_slots: Counts,
  // Whether the next of the critical records' sectors was fully erased, and hasn't been used.
  is_spare_erased: Bool,
}

pub type Stage =
  | first_note
  // Nothing more is written to the critical log. There's time for this many lesser writes.
  | second_note(u32)
  // Earlier versions wrote their last note after the lesser records, with all that they'd saved.
  | old_last_note(Counts)

pub fn encode(slot: Slot) -> SlotBytes {
  claim has_its_zeros(result)

  var bytes: SlotBytes = [0; slot_size]
  match slot {
    :record(record) => {
      bytes[kind_at] = 'R'
      bytes.store_le32(0, record.code)
      bytes.store_le32(4, record.count)
      bytes[8..8 + snapshot_size].copy_from(record.snapshot)
      bytes[age_at] = record.age
    }
    :seal(seal) => {
      bytes[kind_at] = 'G'
      bytes.store_le64(0, seal.generation)
      bytes.store_le32(8, seal.layout.sector_size)
      bytes.store_le32(12, seal.layout.first_sector)
      bytes.store_le32(16, seal.layout.sectors)
    }
    :plan_note(note) => {
      bytes[kind_at] = 'P'
      store_counts(edit bytes, 0, note.waiting)
      store_counts(edit bytes, 6, note.planned)
      store_stage(edit bytes, note.stage)
      store_counts(edit bytes, 18, note.next_slots)
      bytes[25] = u8(note.is_spare_erased)
    }
    :short_second_note(writes) => {
      bytes[kind_at] = 'C'
      bytes.store_le32(0, writes)
    }
    :started => bytes[kind_at] = 'S'
    :drive_ended => bytes[kind_at] = 'E'
  }

  bytes.store_le32(crc_at, crc.crc32c(0, bytes[..crc_at]))
  bytes[zeros_at] = u8(zero_bits(bytes[..zeros_at]))
  bytes
}

// Returns none if the slot is erased, torn or decayed.
pub fn decode(bytes: SlotBytes) -> Slot? {
  claim if result is not none { has_its_zeros(bytes) }

  if bytes[zeros_at] != zero_bits(bytes[..zeros_at]) { return none }
  if bytes.load_le32(crc_at) != crc.crc32c(0, bytes[..crc_at]) { return none }

  match bytes[kind_at] {
    'R' => {
      var snapshot: Snapshot = [0; snapshot_size]
      snapshot.copy_from(bytes[8..8 + snapshot_size])
      :record(Record {
        code: bytes.load_le32(0),
        count: bytes.load_le32(4),
        snapshot,
        age: bytes[age_at],
      })
    }
    'G' => :seal(Seal {
      generation: bytes.load_le64(0),
      layout: Layout {
        sector_size: bytes.load_le32(8),
        first_sector: bytes.load_le32(12),
        sectors: bytes.load_le32(16),
      },
    })
    'P' => :plan_note(PlanNote {
      waiting: load_counts(bytes, 0),
      planned: load_counts(bytes, 6),
      stage: load_stage(bytes),
      next_slots: load_counts(bytes, 18),
      is_spare_erased: bytes[25] != 0,
    })
    'C' => :short_second_note(bytes.load_le32(0))
    'S' => :started
    'E' => :drive_ended
    else => none
  }
}

fn store_stage(edit bytes: SlotBytes, stage: Stage) {
  match stage {
    :first_note => {}
    :second_note(writes) => {
      bytes[12] = 1
      bytes.store_le32(14, writes)
    }
    :old_last_note(saved) => {
      store_counts(edit bytes, 12, saved)
      bytes[24] = 1
    }
  }
}

fn load_stage(bytes: SlotBytes) -> Stage {
  if bytes[24] != 0 { return :old_last_note(load_counts(bytes, 12)) }
  if bytes[12] != 0 { :second_note(bytes.load_le32(14)) } else { :first_note }
}

fn store_counts(edit bytes: SlotBytes, at: Size, counts: Counts) {
  require at + 6 <= kind_at

  bytes.store_le16(at, counts.critical)
  bytes.store_le16(at + 2, counts.warning)
  bytes.store_le16(at + 4, counts.info)
}

fn load_counts(bytes: SlotBytes, at: Size) -> Counts {
  require at + 6 <= kind_at

  Counts {
    critical: bytes.load_le16(at),
    warning: bytes.load_le16(at + 2),
    info: bytes.load_le16(at + 4),
  }
}

fn zero_bits(bytes: [u8]) -> Int {
  claim result == zeros(bytes)

  bytes.sum(byte => 8 - Int(byte.count_ones()))
}

spec fn zeros(bytes: [u8]) -> Int {
  claim 0 <= result <= 8 * bytes.size

  bytes.sum(byte => 8 - Int(byte.count_ones()))
}

spec fn has_its_zeros(bytes: SlotBytes) -> Bool { bytes[zeros_at] == zeros(bytes[..zeros_at]) }

// Whether `found` is `written` with any of its bits left unprogrammed, or erased again.
spec fn is_torn_from(found: [u8], written: [u8]) -> Bool {
  found.size == written.size and every i in 0..found.size { (found[i] & written[i]) == written[i] }
}

pub proof fn a_whole_slot_reads_back(slot: Slot) {
  claim decode(encode(slot)) == slot

  // Taking this kind by itself makes it much quicker.
  if slot is :plan_note(note) { a_note_reads_back(note) }
}

proof fn a_note_reads_back(note: PlanNote) {
  claim decode(encode(:plan_note(note))) == :plan_note(note)
}

// However a slot is torn, it's either refused or exactly what was written.
pub proof fn a_torn_slot_is_refused(slot: Slot, found: SlotBytes) {
  claim if is_torn_from(found, encode(slot)) and decode(found) is not none { found == encode(slot) }

  written = encode(slot)
  if is_torn_from(found, written) {
    tearing_loses_zeros(found[..zeros_at], written[..zeros_at])
    tearing_a_byte(found[zeros_at], written[zeros_at])
  }
}

proof fn tearing_loses_zeros(found: [u8], written: [u8]) {
  require is_torn_from(found, written)
  claim found == written or zeros(found) < zeros(written)

  if found.size > 0 {
    last = found.size - 1
    tearing_loses_zeros(found[..last], written[..last])
    tearing_a_byte(found[last], written[last])
  }
}

proof fn tearing_a_byte(found: u8, written: u8) {
  claim if (found & written) == written {
    found == written or (found > written and found.count_ones() > written.count_ones())
  } by bits
}
