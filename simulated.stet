// A simulated NOR flash chip and its power supply, for tests and demos.
//
// It keeps its own time, which passes as it works or when `wait` is called. When the supply dies,
// it tears the write or the erase that was under way, and then ignores every call until `power_on`.
// It panics if it's used in a way that a real chip wouldn't stand.

pub module

import random
import ./flash { Flash, SlotBytes, erased_slot, slot_size }

pub data Chip {
  sector_size: Size,
  sectors: Size,
  write_us: u32,
  erase_us: u32,
  // How long it takes to suspend an erase, or none if the chip can't.
  suspend_us: u32? = none,
}

// A slot that was disturbed may still read as erased, so its bytes don't tell its condition.
type Condition = erased | torn(SlotBytes) | used

type Erase { sector: Size, left_us: Int, is_paused: Bool = false }

pub type SimulatedFlash {
  pub readonly chip: Chip,
  pub readonly now_us: Int = 0,
  pub readonly writes: Int = 0,
  pub readonly erases_by_sector: List<Int>,
  slots: List<SlotBytes>,
  conditions: List<Condition>,
  erase: Erase? = none,
  has_erase_failed: Bool = false,
  dies_at_us: Int? = none,
  pub readonly is_dead: Bool = false,
  worn_slots: Set<Size> = Set(),
  worn_sectors: Set<Size> = Set(),
  rng: random.Rng,
}

// A busy chip takes this long to answer a poll, so that a loop of polls comes to an end.
const poll_us = 10

// Returns an erased chip. The seed decides what a torn write or erase leaves behind.
pub fn SimulatedFlash.new(chip: Chip, seed: u64 = 0) -> SimulatedFlash {
  require chip.sector_size > 0, chip.sector_size % slot_size == 0

  slot_count = chip.sectors * (chip.sector_size / slot_size)
  SimulatedFlash {
    chip,
    erases_by_sector: List.filled(chip.sectors, 0),
    slots: List.filled(slot_count, erased_slot),
    conditions: List.filled(slot_count, Condition.erased),
    rng: random.new(seed),
  }
}

// Lets time pass, in which an erase goes on and the supply may die.
pub fn SimulatedFlash.wait(edit self, time_us: Size) {
  if @is_dead { return }

  powered_us = if @dies_at_us is some(end) { min(time_us, end - @now_us) } else { time_us }
  @now_us += powered_us
  if edit @erase is some(erase) and not erase.is_paused { erase.left_us -= powered_us }
  if @erase is some(erase) and erase.left_us <= 0 { @finish_erase(erase.sector) }
  if powered_us < time_us { @power_off() }
}

// From now on the chip runs on a capacitor, which lasts this long.
pub fn SimulatedFlash.lose_supply(edit self, capacitor_us: Size) {
  @dies_at_us = @now_us + capacitor_us
}

pub fn SimulatedFlash.power_off(edit self) {
  if @erase.take() is some(erase) { @tear_erase(erase.sector) }
  @is_dead = true
}

// Restores the supply. If it hadn't died yet, the chip carries on with what it was doing.
pub fn SimulatedFlash.power_on(edit self) {
  @is_dead = false
  @dies_at_us = none
}

pub fn SimulatedFlash.is_erasing(self) -> Bool { @erase is not none }

// Makes every later write to this slot fail.
pub fn SimulatedFlash.wear_out_slot(edit self, address: Size) { @worn_slots.add(address) }

// Makes every later erase of this sector fail.
pub fn SimulatedFlash.wear_out_sector(edit self, sector: Size) { @worn_sectors.add(sector) }

pub SimulatedFlash is Flash {
  fn read(self, address: Size) -> SlotBytes {
    if @is_dead { [0; slot_size] } else { @slots[@reachable_slot(address)] }
  }

  fn write(edit self, address: Size, bytes: SlotBytes) {
    if @is_dead { return }

    // Nothing can tell that a torn write began if it changed no bit, so it may be made again.
    slot = @reachable_slot(address)
    is_repeat = @conditions[slot] == :torn(bytes) and @slots[slot] == erased_slot
    if @conditions[slot] != :erased and not is_repeat { panic("wrote a slot that isn't erased") }

    @writes += 1
    @wait(@chip.write_us)
    if @is_dead {
      @tear_write(slot, bytes)
    } else if @worn_slots.has(address) {
      @tear_write(slot, bytes)
      if @slots[slot] == bytes { @slots[slot] = erased_slot }
    } else {
      @slots[slot] = bytes
      @conditions[slot] = :used
    }
  }

  fn start_erase(edit self, sector: Size) {
    if @is_dead { return }
    if @erase is not none { panic("started an erase before the last one had ended") }

    @erases_by_sector[sector] += 1
    @erase = Erase { sector, left_us: @chip.erase_us }
  }

  fn pause_erase(edit self) {
    erase = @erase else return
    if erase.is_paused { return }

    @wait(min(erase.left_us, Int(@chip.suspend_us else @chip.erase_us)))
    if edit @erase is some(unfinished) { unfinished.is_paused = true }
  }

  fn poll_erase(edit self) -> Flash.poll_erase {
    if edit @erase is some(erase) {
      erase.is_paused = false
      @wait(poll_us)
      return :busy
    }

    if @is_dead or @has_erase_failed { :failed } else { :done }
  }
}

fn SimulatedFlash.reachable_slot(self, address: Size) -> Size {
  if address % slot_size != 0 { panic("the address isn't the start of a slot") }
  if @erase is some(erase) {
    if not erase.is_paused { panic("used the chip while an erase was running") }
    if address / @chip.sector_size == erase.sector { panic("used a half-erased sector") }
  }

  address / slot_size
}

fn SimulatedFlash.slots_per_sector(self) -> Size { @chip.sector_size / slot_size }

fn SimulatedFlash.finish_erase(edit self, sector: Size) {
  @erase = none
  @has_erase_failed = @worn_sectors.has(sector)
  if @has_erase_failed { return @tear_erase(sector) }

  for slot in sector * @slots_per_sector()..(sector + 1) * @slots_per_sector() {
    @slots[slot] = erased_slot
    @conditions[slot] = :erased
  }
}

fn SimulatedFlash.tear_write(edit self, slot: Size, bytes: SlotBytes) {
  @slots[slot] = @partly_erased(bytes)
  @conditions[slot] = :torn(bytes)
}

fn SimulatedFlash.tear_erase(edit self, sector: Size) {
  looks_erased = @rng.below(4) == 0
  for slot in sector * @slots_per_sector()..(sector + 1) * @slots_per_sector() {
    @slots[slot] = if looks_erased { erased_slot } else { @partly_erased(@slots[slot]) }
    @conditions[slot] = :used
  }
}

// Returns the bytes with some bits set. The hard cases for a reader are the likeliest ones.
fn SimulatedFlash.partly_erased(edit self, bytes: SlotBytes) -> SlotBytes {
  var result = bytes
  match @rng.below(5) {
    0 => {}
    1 => result = erased_slot
    2 => result[@rng.below(slot_size)] |= u8(1) << @rng.below(8)
    3 => result[@rng.below(slot_size)..].fill(0xff)
    else => for edit byte in result { byte |= u8(@rng.below(256)) }
  }

  result
}
