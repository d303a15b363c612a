import ./record { snapshot_size }

type Code = u8 where it < 12
type Step = report(Code, u8) | write_directly(Code) | mark_saved(Code) | mark_all_saved | clear

fn Table.report(edit self, code: u32, detail: u8, tick: Int = 0) -> Bool {
  place = @place_for(code) else return false
  if @is_waiting(place) {
    @repeat(place, [detail; snapshot_size])
  } else {
    @store_waiting(place, @after_report(place, code, [detail; snapshot_size]), tick)
  }

  true
}

// From the one that has waited longest.
fn Table.waiting_codes(take self) -> List<u32> {
  var codes = List<u32>()
  while @waiting > 0 {
    codes.push(@all()[@longest_waiting()].code)
    @mark_saved(@longest_waiting())
  }

  codes
}

test "a table agrees with a plain map and list" (steps: List<Step>) {
  var table = Table(codes: 7, capacity: 7), model = Map<u32, Record>(), waiting = List<u32>()
  var never_saved = List<u32>()

  // For each fault that was written directly, the ones that have been reported since.
  var heard_since = Map<u32, Set<u32>>()
  for step in steps {
    match step {
      :report(code, detail) => {
        fits = model.has(code) or model.size < 7
        expect table.report(code, detail) == fits
        if fits {
          if not model.has(code) { never_saved.push(code) }
          count = (model.get(code)?.count else 0) + 1
          model[code] = Record { code, count, snapshot: [detail; snapshot_size] }
          waiting.push_unique(code)
          for written in heard_since.keys() { heard_since.get_or_insert(written, Set()).add(code) }
        }
      }
      :write_directly(code) => if model.keys().find(code) is some(place) and not waiting.has(code) {
        table.count_direct_write(u16(place))
        heard_since[code] = Set()
      }
      :mark_saved(ahead) => if not waiting.is_empty() {
        // Of those that have never been saved, only the first may go.
        wanted = waiting[ahead % waiting.size]
        code = if never_saved.has(wanted) { never_saved.remove(0) } else { wanted }
        waiting.retain(other => other != code)
        table.mark_saved(table.place_for(code) else panic("a waiting record has a place"))
      }
      :mark_all_saved => {
        table.mark_all_saved()
        waiting.clear()
        never_saved.clear()
      }
      :clear => {
        table.clear()
        model.clear()
        heard_since.clear()
        waiting.clear()
        never_saved.clear()
      }
    }

    expect table.all() == model.values()
    expect table.waiting_codes() == waiting
    expect table.all()[table.first_unsaved..].map(record => record.code) == never_saved

    for place, record in table.all() {
      quiet =
        waiting.filter(code => heard_since.get(record.code) is some(heard) and not heard.has(code))
      found = table.quiet_since_write_of(u16(place)).map(other => table.all()[other].code)
      expect if found is some(code) { quiet.has(code) } else { quiet.is_empty() }
      if waiting.last() is some(newest) and quiet.has(newest) { expect found == newest }
    }
  }
}

test "a large table tells all its codes apart" {
  var table = Table(codes: 5000, capacity: 5000)
  for _ in 0..2 {
    for n in 0..5000 { expect table.report(u32(n * n), 0) }
  }

  expect table.size == 5000 and table.all().all(record => record.count == 2)
  expect not table.report(2, 0)
}

test "a count stops at its largest value" {
  var table = Table(codes: 1, capacity: 1)
  table.store_saved(0, Record { code: 5, count: max_count - 1, snapshot: [0; snapshot_size] })
  for _ in 0..3 { expect table.report(5, 0) }
  expect table.all()[0].count == max_count
}

test "the record that has waited longest says how long the backlog has" {
  var table = Table(codes: 2, capacity: 2)
  expect not table.has_waited_since(99)
  table.store_saved(0, Record { code: 5, count: 1, snapshot: [0; snapshot_size] })
  expect table.report(6, 0, tick: 10) and table.report(5, 0, tick: 20)
  expect table.has_waited_since(10) and not table.has_waited_since(9)
  table.mark_saved(1)
  expect table.has_waited_since(20) and not table.has_waited_since(19)
}
