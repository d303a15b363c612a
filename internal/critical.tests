import ../simulated { Chip, Rig, SimulatedFlash }
import ./log { Log }
import ./slot { Layout }
import ./space { min_free, slots_needed }

const chip = Chip { sector_size: 1024, sectors: 2, write_us: 100, erase_us: 300 }

// This has time for four records, or for one if an erase is under way.
const stated = Budget { capacitor_us: 800, write_us: 100, erase_wait_us: 300 }

with Flash, Rig = SimulatedFlash.new(chip)

fn load() -> Area {
  layout = Layout { sector_size: 1024, first_sector: 0, sectors: 2 }
  Area.load(Log.find(layout, u16(min_free(5))), codes: 5, capacity: 5, hold_ticks: 100)
}

// Returns an area whose spare has yet to be erased.
fn fresh() -> Area {
  var area = load()
  expect area.move_now()
  area
}

fn ready() -> Area {
  var area = fresh()
  area.log.start_erase()
  area.log.wait_for_erase()
  area
}

fn report_all(edit area: Area, codes: [u32], limits: Budget = stated) {
  for code in codes { report(edit area, limits, code, [0; 16], now: 0) }
}

// Returns one of the first `codes` faults that isn't waiting, so that a full backlog has to write.
fn not_waiting(area: Area, codes: Int) -> u32 {
  code = List.filled_by(codes, n => n).find_where(n => not area.table.is_waiting(u16(n)))
  u32(code else panic("they're all waiting"))
}

fn saved() -> List<(u32, u32)> {
  load().table.all().map(record => (record.code, record.count))
}

test "repeats are combined, and written once they have been held long enough" {
  var area = ready()
  report_all(edit area, [7, 7, 7])
  tick(edit area, stated, now: 99)
  expect saved() == []
  tick(edit area, stated, now: 100)
  expect saved() == [(7, 3)]
}

test "a new record beyond the budget pushes out the first one that has never been saved" {
  var area = ready()
  report_all(edit area, [1, 2, 3, 4, 1])
  expect saved() == []
  report_all(edit area, [5])
  expect saved() == [(1, 2)] and area.table.waiting == 4
  expect report_all(edit area, [6]) fails :table_full
}

test "a fault too many is written directly, for as long as the others keep recurring" {
  var area = ready()
  report_all(edit area, [1, 2, 3, 4, 5])
  for _ in 0..3 { report_all(edit area, [1, 2, 3, 4, 5]) }
  expect saved() == [(1, 4)] and area.table.waiting == 4
}

test "a record that wasn't reported between two of a fault's reports gives way to it" {
  stopped = u32(each(2..6))
  var area = ready()
  report_all(edit area, [1, 2, 3, 4, 5])
  flush(edit area, stated)
  expect area.table.waiting == 0

  report_all(edit area, [2, 3, 4, 5, 1])
  report_all(edit area, [u32(2), 3, 4, 5].filter(code => code != stopped))
  report_all(edit area, [1, 1])
  expect saved()
    == [u32(1), 2, 3, 4, 5].map(code => (code, u32(1) + u32(code == 1 or code == stopped)))
}

test "a record that has stopped doesn't reach the flash before one that was reported earlier" {
  var area = ready()
  report_all(edit area, [1, 2, 3, 4, 5])
  report_all(edit area, [1, 2, 3, 5, 1])
  expect saved() == [(1, 2), (2, 2)]
}

test "a report isn't counted if its direct write fails" {
  var area = ready()
  report_all(edit area, [1, 2, 3, 4, 5])
  Rig.wear_out_slot(2 * 32)
  expect report_all(edit area, [1]) fails :write_failed

  report_all(edit area, [1])
  expect saved() == [(1, 2)]
}

test "with no time for any record, each is saved before it's accepted" {
  var area = ready()
  report_all(edit area, [1, 1], Budget { ..stated, capacitor_us: 499 })
  expect saved() == [(1, 2)] and area.table.waiting == 0
}

test "an erase doesn't begin until the backlog is small enough to wait for it" {
  var area = ready()
  report_all(edit area, [1, 2, 3, 4])
  area.log.begin_move()
  area.log.abandon_move()
  for now in 0..102 { tick(edit area, stated, now) }
  expect area.table.waiting == 2 and not Rig.is_erasing()
  tick(edit area, stated, now: 102)
  expect area.table.waiting == 1 and Rig.is_erasing()

  report_all(edit area, [5])
  expect area.table.waiting == 1 and saved().size == 4
}

test "a record is refused if the write that would make room for it fails" {
  var area = fresh()
  Rig.wear_out_slot(32)
  report_all(edit area, [1])
  expect report_all(edit area, [2]) fails :write_failed
  expect area.table.size == 1 and area.table.waiting == 1

  report_all(edit area, [2])
  area.log.wait_for_erase()
  expect saved() == [(1, 1)]
}

test "without ticks, erased space runs out, and ticks bring it back" {
  var area = fresh()
  for _ in 0..27 { report_all(edit area, [not_waiting(area, 5)]) }
  refused = not_waiting(area, 5)
  expect report_all(edit area, [refused]) fails :no_erased_space

  for now in 0..9 {
    tick(edit area, stated, now)
    Rig.wait(1000)
  }

  expect report_all(edit area, [refused]) succeeds
}

// Each report is of a fault that the backlog of four doesn't have, so it's a write. The sector has
// to last through the ticks between two moves too: three to shrink the backlog, and four to erase.
test "a write in every tick is never refused, if the sector has room for an erase's worth" {
  sector_size = u32((slots_needed(5) + 7) * 32)
  layout = Layout { sector_size, first_sector: 0, sectors: 2 }
  with Flash, Rig = SimulatedFlash.new(Chip { ..chip, sector_size }) {
    var area = Area.load(Log.find(layout, u16(min_free(5))), codes: 5, capacity: 5, hold_ticks: 100)
    expect area.move_now()
    var counts: [u32; 5] = [0; 5]
    for now in 0..500 {
      code = not_waiting(area, 5)
      report(edit area, stated, code, [0; 16], now)
      counts[code] += 1
      tick(edit area, stated, now)
      Rig.wait(1000)
    }

    expect area.table.all().all(record => record.count == counts[record.code])
  }
}

test "a flush in the middle of a move saves the backlog within the budget" {
  var area = ready()
  report_all(edit area, [1, 2, 3, 4])
  area.log.begin_move()
  for now in 0..4 { tick(edit area, stated, now) }

  Rig.lose_supply(400)
  flush(edit area, stated)
  Rig.power_off()
  Rig.power_on()
  expect saved().size == 4
}
