// What the fault memory needs from a flash chip's driver.

pub module

// The fault memory reads and writes only whole slots, at addresses that are multiples of this.
pub const slot_size = 32

pub type SlotBytes = [u8; slot_size]

pub const erased_slot: SlotBytes = [0xff; slot_size]

// Addresses and sectors count from the start of the region that the fault memory is given. The chip
// may do one thing at a time, so nothing is read or written while an erase is running.
pub port Flash {
  read(address: Size) readonly -> SlotBytes

  // Returns when the write has ended. There's no result, since every write is read back.
  write(address: Size, bytes: SlotBytes) keeps

  // Returns without waiting for the erase.
  start_erase(sector: Size) keeps

  // Returns as soon as the other sectors can be read and written. A chip that can suspend an erase
  // does that, and any other waits for the end. It's harmless if no erase is running.
  pause_erase()

  // Resumes a suspended erase, and says how the latest one stands, without waiting. It's :done if
  // there has been none. The driver has to give up on a chip that hangs, and answer :failed.
  poll_erase() -> busy | done | failed
}
