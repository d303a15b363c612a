// What the next startup says of how far the plan got.

import faultmem { FaultMemory, Priority, Progress }
import faultmem/flash { Flash }
import faultmem/simulated { Rig, SimulatedFlash }
import ./controller { chip, codes_from, config, counts, dip, listed, report_all, restart, run_plan }
import ./small

with Flash, Rig = SimulatedFlash.new(small.chip)

test "the next startup says how far the plan got" {
  writes = each(0..9)
  var memory = small.start()
  expect memory.last_shutdown == :first_start
  report_all(edit memory, :critical, [0, 1, 2])
  report_all(edit memory, :warning, [0, 1])
  report_all(edit memory, :info, [0, 1])

  // The capacitor lasts for this many writes, and the next one may or may not get through.
  Rig.lose_supply(writes * 100 + 50)
  _ = memory.power_failing()

  next = restart(small.config)
  saved = counts(
    u16(next.records(:critical).size),
    u16(next.records(:warning).size),
    u16(next.records(:info).size),
  )

  progress = Progress { waiting: counts(3, 2, 2), planned: counts(3, 2, 1), saved }
  match next.last_shutdown {
    :first_start => expect false
    :no_plan => expect writes == 0 and saved == counts(0, 0, 0)
    :cut_short(found) => expect found == progress and writes < 8
    :finished(found) => expect found == progress and saved == progress.planned and writes >= 7
  }

  // The first write and the fifth are notes.
  if writes < 8 {
    records = writes - 1 - Int(writes >= 5)
    expect records <= saved.critical + saved.warning + saved.info <= records + 1
  }
}

test "a worn slot under the plan's second note isn't blamed on the capacitor" {
  var memory = small.start()
  memory.report(:critical, 1)
  Rig.wear_out_slot(3 * 32)

  Rig.lose_supply(800)
  progress = memory.power_failing().progress
  expect restart(small.config).last_shutdown == :finished(progress)
}

// The plan has time for eight writes: four records, two notes and two that fail.
test "with any two of the plan's slots worn, the next startup says how far it got" {
  (first_worn, second_worn, writes) = (each(1..7), each(1..7), each(1..9))
  var memory = small.start()
  report_all(edit memory, :critical, [0, 1])
  report_all(edit memory, :warning, [0, 1])
  for worn in [first_worn, second_worn] { Rig.wear_out_slot(worn * 32) }

  Rig.lose_supply(writes * 100)
  _ = memory.power_failing()
  has_ended = not Rig.is_dead()

  next = restart(small.config)
  saved = counts(u16(next.records(:critical).size), u16(next.records(:warning).size), 0)
  progress = Progress { waiting: counts(2, 2, 0), planned: counts(2, 2, 0), saved }
  expect has_ended or writes < 8
  match next.last_shutdown {
    :first_start => expect false
    // The first note isn't tried again, since that would hold up the critical records.
    :no_plan => expect not has_ended and min(first_worn, second_worn) == 1
    :cut_short(found) => expect found == progress and not has_ended
    :finished(found) => expect found == progress and saved == progress.planned
  }
}

// The plan has time for six lesser writes. After seven plans, warnings have only three slots left.
test "with any two lesser slots worn, the next startup says how far the plan got" {
  (earlier_plans, infos, writes) = (each(0, 7), each(0, 1, 3), each(2..9))
  var memory = small.start()
  for _ in 0..earlier_plans {
    report_all(edit memory, :warning, [0, 1, 2, 3])
    _ = memory.power_failing()
    memory = restart(small.config)
  }

  report_all(edit memory, :warning, [0, 1, 2])
  report_all(edit memory, :info, codes_from(0, infos - 1))
  warning_slot = 2 * 32 + 1 + 4 * earlier_plans
  slots = [warning_slot, warning_slot + 1, warning_slot + 2, 4 * 32 + 1, 4 * 32 + 2, 4 * 32 + 3]
  first_worn = each(0..6)
  worn = [slots[first_worn] * 32, slots[each(first_worn..6)] * 32]
  for address in worn { Rig.wear_out_slot(address) }

  Rig.lose_supply(writes * 100)
  told = memory.power_failing().progress
  has_ended = not Rig.is_dead()
  written = Flash.write.calls.map(call => call.args.address)
  has_given_up = [2, 4].any(sector => {
    written.last_where(address => address / 1024 == sector) is some(last) and worn.has(last)
  })

  var next = restart(small.config)
  warnings = next.records(:warning).count(record => record.count == earlier_plans + 1)
  progress = Progress { ..told, saved: counts(0, u16(warnings), u16(next.records(:info).size)) }
  if has_ended {
    expect progress == told
    expect next.last_shutdown == if has_given_up { :cut_short(told) } else { :finished(told) }
  } else {
    // The write that was cut short may be whole, and may have been the last.
    expect next.last_shutdown == :cut_short(progress)
      or (next.last_shutdown == :finished(progress) and progress.saved != told.saved)
  }

  // The chip panics if this writes a slot that was disturbed.
  for priority in Priority.all { report_all(edit next, priority, [0, 1]) }
  _ = next.power_failing()
}

test "an earlier run's plan isn't reported again" {
  _ = small.start().power_failing()
  expect restart(small.config).last_shutdown is :finished(_)
  expect restart(small.config).last_shutdown == :no_plan
}

test "a startup that the power cuts short can use up the last plan's account" {
  does_supply_last = each(false, true)
  with Flash, Rig = SimulatedFlash.new(chip) {
    var memory = FaultMemory.open(config)
    for _ in 0..35 { memory = dip(memory) }
    memory.report(:critical, 1)
    run_plan(memory)

    if not does_supply_last {
      Rig.power_off()
      Rig.power_on()
      Rig.lose_supply(20_000)
      _ = FaultMemory.open(config)
      expect Rig.is_dead()
    }

    next = restart()
    expect listed(next, :critical) == "1:1/0"
    if does_supply_last {
      expect next.last_shutdown is :finished(_) and not next.needs_flush()
    } else {
      expect next.last_shutdown == :no_plan and next.needs_flush()
    }
  }
}
