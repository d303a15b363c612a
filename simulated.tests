const plain = Chip { sector_size: 128, sectors: 2, write_us: 100, erase_us: 5000 }
const sample: SlotBytes = [0x12; slot_size]

test "a write lasts until its sector is erased" with Flash, Rig = SimulatedFlash.new(plain) {
  Flash.write(32, sample)
  Flash.write(128, sample)
  expect Flash.read(32) == sample and Rig.now_us() == 200

  Flash.start_erase(0)
  expect Flash.poll_erase() == :busy
  Rig.wait(5000)
  expect Flash.poll_erase() == :done
  expect Flash.read(32) == erased_slot and Flash.read(128) == sample
}

test "a chip that can't suspend an erase waits for it" with Flash, Rig = SimulatedFlash.new(plain) {
  Flash.start_erase(0)
  Rig.wait(1000)
  Flash.pause_erase()
  expect Rig.now_us() == 5000 and Flash.poll_erase() == :done
}

test "a suspended erase stands still until it's polled" {
  with Flash, Rig = SimulatedFlash.new(Chip { ..plain, suspend_us: 30 }) {
    Flash.start_erase(0)
    Flash.pause_erase()
    Flash.write(128, sample)
    expect Rig.now_us() == 130

    Rig.wait(9000)
    expect Flash.poll_erase() == :busy
    Rig.wait(5000)
    expect Flash.poll_erase() == :done
  }
}

test "a dying capacitor tears one write, and the later ones do nothing" {
  var torn = Set<List<u8>>()
  for seed in 0..40 {
    with Flash, Rig = SimulatedFlash.new(plain, u64(seed)) {
      Rig.lose_supply(100)
      for slot in 0..3 { Flash.write(slot * slot_size, sample) }
      expect Rig.is_dead()

      Rig.power_on()
      expect Flash.read(0) == sample and Flash.read(64) == erased_slot
      torn.add(copy Flash.read(32)[..])
    }
  }

  expect torn.has(sample[..]) and torn.has(erased_slot[..]) and torn.size > 10
}

test "worn parts fail" with Flash, Rig = SimulatedFlash.new(plain) {
  Rig.wear_out_slot(0)
  Flash.write(0, sample)
  expect Flash.read(0) != sample

  Rig.wear_out_sector(1)
  Flash.start_erase(1)
  Flash.pause_erase()
  expect Flash.poll_erase() == :failed
}

test "a poll takes some time, but no more than a budget allows for a write" {
  (write_us, poll_us) = each((u32(0), 1), (u32(2), 2), (u32(100), 10))
  with Flash, Rig = SimulatedFlash.new(Chip { ..plain, write_us }) {
    Flash.start_erase(0)
    expect Flash.poll_erase() == :busy and Rig.now_us() == poll_us
  }
}
