// A simulated NOR flash chip and its power supply, for tests and demos.
//
// It keeps its own time, which passes as it works or when `wait` is called. When the supply dies,
// it tears the write or the erase that was under way, and then ignores every call until `power_on`.
// It panics if it's used in a way that a real chip wouldn't stand.

pub module

import random
import ./flash { Flash, SlotBytes, erased_slot, slot_size }

pub data Chip {
  sector_size: Size,
  sectors: Size,
  write_us: u32,
  erase_us: u32,
  // How long it takes to suspend an erase, or none if the chip can't.
  suspend_us: u32? = none,
}

// The test rig around the chip. Provide both ports at once, as in `with Flash, Rig = chip { … }`.
pub port Rig {
  // Lets time pass, in which an erase goes on and the supply may die.
  wait(time_us: Size)

  // From now on the chip runs on a capacitor, which lasts this long.
  lose_supply(capacitor_us: Size)

  power_off()

  // If the chip hadn't died yet, it carries on with what it was doing.
  power_on()

  // These make every later write to a slot, or erase of a sector, fail.
  wear_out_slot(address: Size)
  wear_out_sector(sector: Size)

  now_us() readonly -> Int
  is_dead() readonly -> Bool
  is_erasing() readonly -> Bool
  writes() readonly -> Int
  erases_by_sector() readonly -> List<Int>
}

// A slot that was disturbed may still read as erased, so its bytes don't tell its condition.
type Condition = erased | torn(SlotBytes) | used

type Erase { sector: Size, left_us: Int, is_paused: Bool = false }

pub type SimulatedFlash {
  chip: Chip,
  clock_us: Int = 0,
  write_count: Int = 0,
  erase_counts: List<Int>,
  slots: List<SlotBytes>,
  conditions: List<Condition>,
  erase: Erase? = none,
  has_erase_failed: Bool = false,
  dies_at_us: Int? = none,
  has_died: Bool = false,
  worn_slots: Set<Size> = Set(),
  worn_sectors: Set<Size> = Set(),
  rng: random.Rng,
}

// A busy chip takes this long to answer a poll. That's never 0, so that a loop of polls comes to an
// end, and never more than a budget's time for a write.
fn poll_us(chip: Chip) -> Size { Int(chip.write_us).clamp(1, 10) }

// Returns an erased chip. The seed decides what a torn write or erase leaves behind.
pub fn SimulatedFlash.new(chip: Chip, seed: u64 = 0) -> SimulatedFlash {
  require chip.sector_size > 0, chip.sector_size % slot_size == 0

  slot_count = chip.sectors * (chip.sector_size / slot_size)
  SimulatedFlash {
    chip,
    erase_counts: List.filled(chip.sectors, 0),
    slots: List.filled(slot_count, erased_slot),
    conditions: List.filled(slot_count, Condition.erased),
    rng: random.new(seed),
  }
}

pub SimulatedFlash is Rig {
  fn wait(edit self, time_us: Size) { @spend(time_us) }
  fn lose_supply(edit self, capacitor_us: Size) { @dies_at_us = @clock_us + capacitor_us }
  fn power_off(edit self) { @die() }

  fn power_on(edit self) {
    @has_died = false
    @dies_at_us = none
  }

  fn wear_out_slot(edit self, address: Size) { @worn_slots.add(address) }
  fn wear_out_sector(edit self, sector: Size) { @worn_sectors.add(sector) }

  fn now_us(self) -> Int { @clock_us }
  fn is_dead(self) -> Bool { @has_died }
  fn is_erasing(self) -> Bool { @erase is not none }
  fn writes(self) -> Int { @write_count }
  fn erases_by_sector(self) -> List<Int> { @erase_counts }
}

pub SimulatedFlash is Flash {
  fn read(self, address: Size) -> SlotBytes {
    if @has_died { [0; slot_size] } else { @slots[@reachable_slot(address)] }
  }

  fn write(edit self, address: Size, bytes: SlotBytes) {
    if @has_died { return }

    // Nothing can tell that a torn write began if it changed no bit, so it may be made again.
    slot = @reachable_slot(address)
    is_repeat = @conditions[slot] == :torn(bytes) and @slots[slot] == erased_slot
    if @conditions[slot] != :erased and not is_repeat { panic("wrote a slot that isn't erased") }

    @write_count += 1
    @spend(@chip.write_us)
    if @has_died {
      @tear_write(slot, bytes)
    } else if @worn_slots.has(address) {
      @tear_write(slot, bytes)
      if @slots[slot] == bytes { @slots[slot] = erased_slot }
    } else {
      @slots[slot] = bytes
      @conditions[slot] = :used
    }
  }

  fn start_erase(edit self, sector: Size) {
    if @has_died { return }
    if @erase is not none { panic("started an erase before the last one had ended") }

    @erase_counts[sector] += 1
    @erase = Erase { sector, left_us: @chip.erase_us }
  }

  fn pause_erase(edit self) {
    erase = @erase else return
    if erase.is_paused { return }

    @spend(min(erase.left_us, Int(@chip.suspend_us else @chip.erase_us)))
    if edit @erase is some(unfinished) { unfinished.is_paused = true }
  }

  fn poll_erase(edit self) -> Flash.poll_erase {
    if edit @erase is some(erase) {
      erase.is_paused = false
      @spend(poll_us(@chip))
      return :busy
    }

    if @has_died or @has_erase_failed { :failed } else { :done }
  }
}

fn SimulatedFlash.spend(edit self, time_us: Size) {
  if @has_died { return }

  powered_us = if @dies_at_us is some(end) { min(time_us, end - @clock_us) } else { time_us }
  @clock_us += powered_us
  if edit @erase is some(erase) and not erase.is_paused { erase.left_us -= powered_us }
  if @erase is some(erase) and erase.left_us <= 0 { @finish_erase(erase.sector) }
  if powered_us < time_us { @die() }
}

fn SimulatedFlash.die(edit self) {
  if @erase.take() is some(erase) { @tear_erase(erase.sector) }
  @has_died = true
}

fn SimulatedFlash.reachable_slot(self, address: Size) -> Size {
  if address % slot_size != 0 { panic("the address isn't the start of a slot") }
  if @erase is some(erase) {
    if not erase.is_paused { panic("used the chip while an erase was running") }
    if address / @chip.sector_size == erase.sector { panic("used a half-erased sector") }
  }

  address / slot_size
}

fn SimulatedFlash.slots_per_sector(self) -> Size { @chip.sector_size / slot_size }

fn SimulatedFlash.finish_erase(edit self, sector: Size) {
  @erase = none
  @has_erase_failed = @worn_sectors.has(sector)
  if @has_erase_failed { return @tear_erase(sector) }

  for slot in sector * @slots_per_sector()..(sector + 1) * @slots_per_sector() {
    @slots[slot] = erased_slot
    @conditions[slot] = :erased
  }
}

fn SimulatedFlash.tear_write(edit self, slot: Size, bytes: SlotBytes) {
  @slots[slot] = @partly_erased(bytes)
  @conditions[slot] = :torn(bytes)
}

fn SimulatedFlash.tear_erase(edit self, sector: Size) {
  looks_erased = @rng.below(4) == 0
  for slot in sector * @slots_per_sector()..(sector + 1) * @slots_per_sector() {
    @slots[slot] = if looks_erased { erased_slot } else { @partly_erased(@slots[slot]) }
    @conditions[slot] = :used
  }
}

// Returns the bytes with some bits set. The hard cases for a reader are the likeliest ones.
fn SimulatedFlash.partly_erased(edit self, bytes: SlotBytes) -> SlotBytes {
  var result = bytes
  match @rng.below(5) {
    0 => {}
    1 => result = erased_slot
    2 => result[@rng.below(slot_size)] |= u8(1) << @rng.below(8)
    3 => result[@rng.below(slot_size)..].fill(0xff)
    else => for edit byte in result { byte |= u8(@rng.below(256)) }
  }

  result
}
