import ../flash { Flash }
import ../simulated { Chip, Rig, SimulatedFlash }
import ./slot { Layout }

const layout = Layout { sector_size: 16_384, first_sector: 0, sectors: 2 }

with Flash, Rig =
  SimulatedFlash.new(Chip { sector_size: 16_384, sectors: 2, write_us: 1, erase_us: 1 })

type Code = u8 where it < 4
type Entry = record(Code, u8) | drive_ended

test "a startup ages each record by the ends that come after its last slot" (entries: List<Entry>) {
  var log = Log.find(layout, 2), model = Map<u32, Record>()
  expect log.move_now([])
  for entry in entries.first_items(log.free) {
    match entry {
      :record(code, age) => {
        record = Record { code, count: 1, snapshot: [0; 16], age }
        model[code] = record
        expect log.append(:record(record))
      }
      :drive_ended => {
        for code in model.keys() {
          if edit model.get(code) is some(record) and record.age < 255 { record.age += 1 }
        }

        expect log.append(:drive_ended)
      }
    }
  }

  expect Area.load(Log.find(layout, 2), codes: 4, capacity: 4, hold_ticks: 0).table.all()
    == model.values()
}

test "an age stops at 255, however many ends the sector has" {
  var log = Log.find(layout, 2)
  expect log.move_now([Record { code: 1, count: 1, snapshot: [0; 16] }])
  while log.free > 0 { expect log.append(:drive_ended) }
  expect Area.load(Log.find(layout, 2), codes: 4, capacity: 4, hold_ticks: 0).table.all()[0].age
    == 255
}
