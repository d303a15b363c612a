import ../flash { erased_slot }
import ../simulated { Chip, Rig, SimulatedFlash }

const chip = Chip { sector_size: 256, sectors: 4, write_us: 100, erase_us: 500 }
const layout = Layout { sector_size: 256, first_sector: 1, sectors: 3 }

with Flash, Rig = SimulatedFlash.new(chip)

fn fault(code: u32, count: u32) -> Record { Record { code, count, snapshot: [0; 16] } }

// What a startup would read.
fn found() -> List<Record> {
  log = Log.find(layout, 2)
  var records = List<Record>()
  for slot in 1..log.slots {
    if decode(log.read(u16(slot))) is some(:record(record)) { records.push(record) }
  }

  records
}

test "a move replaces the log with the records that it's given" {
  var log = Log.find(layout, 2)
  expect not log.is_sealed() and log.free == 0

  expect log.move_now([fault(1, 1)]) and log.append(:record(fault(1, 2)))
  expect found() == [fault(1, 1), fault(1, 2)] and log.free == 5

  expect log.move_now([fault(1, 2)])
  expect found() == [fault(1, 2)] and log.free == 6
}

test "the sectors are worn evenly, and no others are touched" {
  for _ in 0..9 {
    var log = Log.find(layout, 2)
    expect log.move_now([])
  }

  expect Rig.erases_by_sector() == [0, 3, 3, 3]
}

test "a move that's cut short at any moment leaves the old records or the new ones" {
  for cut_us in 0..1000 by 25 {
    with Flash, Rig = SimulatedFlash.new(chip, u64(cut_us)) {
      var log = Log.find(layout, 2)
      for _ in 0..3 { expect log.move_now([fault(1, 1), fault(2, 1)]) }

      Rig.lose_supply(cut_us)
      is_moved = log.move_now([fault(1, 2), fault(2, 2)])
      Rig.power_on()
      expect found() == [fault(1, 2), fault(2, 2)]
        or (not is_moved and found() == [fault(1, 1), fault(2, 1)])
    }
  }
}

test "a record that's appended after it was copied survives the move" {
  var log = Log.find(layout, 2)
  expect log.move_now([fault(1, 1)])
  log.start_erase()
  log.wait_for_erase()
  log.begin_move()
  log.step_move([fault(1, 1)])

  expect log.append(:record(fault(1, 2)))
  log.mirror(0, fault(1, 2))
  log.step_move([fault(1, 2)])
  expect log.generation == 2 and found() == [fault(1, 1), fault(1, 2)]
}

test "a move gets past worn slots and sectors" {
  var log = Log.find(layout, 2)
  Rig.wear_out_sector(1)
  Rig.wear_out_slot(2 * 256)
  Rig.wear_out_slot(3 * 256 + 32)
  expect log.move_now([fault(1, 1)]) and found() == [fault(1, 1)] and log.free == 5

  // Only the active sector still works, and it's left alone.
  expect not log.move_now([fault(1, 2)])
  expect found() == [fault(1, 1)] and log.read(3) == erased_slot
}

test "sectors that were laid out another way are refused" {
  var log = Log.find(layout, 2)
  expect log.move_now([])
  expect Log.find(Layout { ..layout, sectors: 2 }, 2) fails OtherLayout {}
}
