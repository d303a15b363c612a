// Runs controllers through many power cycles, with random settings, faults and moments of failure,
// and checks each startup against a plain history of what was reported.

import faultmem {
  ByPriority, Config, FaultMemory, Halted, Plan, Priority, Progress, Record, Shutdown, Snapshot,
}
import random
import faultmem/flash { Flash }
import faultmem/simulated { Chip, Rig, SimulatedFlash }
import ./model { after_a_drive }
import ./settings { Scenario, draw_settings, redraw_codes, redraw_retention }
import ./witness { Watcher, Witness }

// What's known of one fault. Its nth report was `reports[n - 1]`.
data History { reports: List<Report> = [], accepted: Size = 0, surely_saved: Size = 0 }

// `ends` is how many drives had ended at its priority.
data Report { snapshot: Snapshot, ends: Int }

// What a call leaves at one priority, when it forgets or ages records.
data Change { priority: Priority, records: List<Record>, is_end: Bool = false }

// In the last two the chip keeps its power, and any erase that's under way.
type Ending = full_capacitor | weak_capacitor | no_warning | supply_recovers | processor_resets

// How far a run really got, which the next startup has to tell.
type Reached =
  // The power died in a startup, which had found this, or in carrying on from such a plan.
  | startup(Shutdown)
  | no_note
  | torn_first_note
  | mid_plan
  | end_of_plan(Progress)

type Life {
  config: Config,
  rng: random.Rng,
  scenario: Scenario,
  ends: ByPriority<Int> = ByPriority { critical: 0, warning: 0, info: 0 },
  // Each priority draws from the first of these, and from one more than it has ever had room for.
  codes: List<u32>,
  most_room: ByPriority<Int> = ByPriority { critical: 0, warning: 0, info: 0 },
  faults: Map<(Priority, u32), History> = Map(),
  // The faults in the order of their first reports, without those that a power failure lost.
  order: List<(Priority, u32)> = [],
  // The last run's plan, if the supply lasted until it was begun.
  plan: Plan? = none,
  reached: Reached = :startup(:first_start),
  // The changes that a call had yet to make when the power died.
  half_made: List<Change> = [],
}

fn live(seed: u64, scenario: Scenario) {
  var rng = random.new(seed)
  (config, chip) = draw_settings(edit rng)

  // Two of the codes look like zeroed and erased flash.
  var codes: List<u32> = [0, u32.max_value()]
  while codes.size < 25 { codes.push_unique(u32(rng.below(1 << 32))) }

  var life = Life { config, rng, scenario, codes }
  with Flash, Rig = SimulatedFlash.new(chip, seed), Flash, Witness = Watcher(config) {
    for _ in 0..40 {
      life.between_runs(chip)
      life.power_cycle()
    }
  }
}

fn Life.between_runs(edit self, chip: Chip) {
  if @scenario.is_worn { @wear(chip) }
  if @scenario.has_drives and @rng.below(4) == 0 { redraw_retention(edit @config, edit @rng) }
  if @scenario.has_updates and @rng.below(3) == 0 { redraw_codes(edit @config, edit @rng) }
}

fn Life.wear(edit self, chip: Chip) {
  Rig.wear_out_slot(@rng.below(chip.sectors * chip.sector_size / 32) * 32)
  if @rng.below(20) == 0 { Rig.wear_out_sector(@rng.below(chip.sectors)) }
}

fn Life.power_cycle(edit self) {
  for priority in Priority.all {
    edit most = @most_room.get(priority)
    most = max(most, Int(@config.priorities.get(priority).codes))
  }

  ending = Ending.all[@rng.below(Ending.all.size)]
  loses_power = ending is not (:supply_recovers | :processor_resets)
  stated_us = Int(@config.budget.capacitor_us)
  capacitor_us = if ending == :full_capacitor { stated_us } else { @rng.below(stated_us + 1) }

  // The warning comes at any microsecond, which may be in the middle of a call or of the startup.
  run_us = @rng.below(if @rng.below(4) == 0 { 8000 } else { 60_000 })
  warning_us = Rig.now_us() + run_us
  Rig.power_on()
  if loses_power { Rig.lose_supply(run_us + capacitor_us) }

  // If the power dies while the startup waits out the last run's erase, it has read nothing yet,
  // and the simulated controller only goes on to read a dead chip.
  work_before = (Rig.writes(), Rig.erases_by_sector())
  was_erasing = Rig.is_erasing()
  var memory = FaultMemory.open(@config)
  if was_erasing and Rig.is_dead() and work_before == (Rig.writes(), Rig.erases_by_sector()) {
    return
  }

  @check_startup(memory)
  @reached = if Rig.is_dead() { :startup(memory.last_shutdown) } else { :no_note }

  // Half of the startups take README.md's advice.
  if memory.needs_flush() and @rng.below(2) == 0 { @flush(edit memory) }

  reports_in_ten = @rng.below(10)
  var was_call_short = false
  @plan = none
  while Rig.now_us() < warning_us {
    if @scenario.has_dips and @rng.below(20) == 0 {
      memory = @dip(memory)
      was_call_short = false
    } else {
      was_call_short = @step(edit memory, reports_in_ten, warning_us)
    }
  }

  if ending is not (:no_warning | :processor_resets) and not Rig.is_dead() { _ = @run_plan(memory) }
  if ending == :full_capacitor and was_call_short and @plan is not none { expect not Rig.is_dead() }

  if ending is :full_capacitor | :supply_recovers and not @scenario.is_worn {
    @mark_saved(:critical)
  }

  if loses_power { Rig.power_off() }
}

fn Life.run_plan(edit self, take memory: FaultMemory) -> Halted {
  @plan = memory.plan()
  before = Rig.writes()
  halted = memory.power_failing()
  @reached = match (Rig.writes() - before, Rig.is_dead()) {
    (0, _) => :no_note
    (_, false) => :end_of_plan(halted.progress)
    (1, true) => :torn_first_note
    (_, true) => :mid_plan
  }

  halted
}

// The power may die in either call after all.
fn Life.dip(edit self, take memory: FaultMemory) -> FaultMemory {
  records = Priority.all.map(priority => copy memory.records(priority))
  account = copy memory.last_shutdown
  halted = @run_plan(memory)
  if Rig.is_dead() { return halted.carry_on() }

  progress = copy halted.progress
  next = halted.carry_on()
  has_notes = @reached != :no_note
  @reached = if has_notes and Rig.is_dead() { :startup(:finished(progress)) } else { :no_note }
  @plan = none

  expect next.last_shutdown == account
  for at, priority in Priority.all {
    expect next.records(priority) == records[at]

    // A move may save the critical records that the plan failed to.
    waiting = next.plan().waiting.get(priority)
    unsaved = progress.waiting.get(priority) - progress.saved.get(priority)
    expect waiting == unsaved or (priority == :critical and waiting < unsaved)
  }

  @check_backlog(next)
  next
}

// Returns false after a call that may wait for several erases, which the budget doesn't allow for.
fn Life.step(edit self, edit memory: FaultMemory, reports_in_ten: Int, warning_us: Int) -> Bool {
  chance = @rng.below(400)
  is_long = chance <= 2 or (@scenario.has_drives and chance < 20)
  if chance < 2 {
    @flush(edit memory)
  } else if chance == 2 {
    @clear(edit memory, Priority.all[@rng.below(3)])
  } else if is_long and chance < 6 {
    @clear_code(edit memory, Priority.all[@rng.below(3)])
  } else if is_long {
    @end_drive(edit memory)
  } else if @rng.below(10) < reports_in_ten {
    @report(edit memory)
  } else if @rng.below(2) == 0 {
    memory.tick()
  } else {
    Rig.wait(min(@rng.below(500), max(warning_us - Rig.now_us(), 0)))
  }

  @check_backlog(memory)
  not is_long
}

fn Life.check_backlog(edit self, memory: FaultMemory) {
  for priority in Priority.all {
    waiting = memory.plan().waiting.get(priority)

    // Each accepted report is either on the flash or in a record that the plan knows of.
    expect @unsaved_faults(priority) <= waiting
    if waiting == 0 { @mark_saved(priority) }
  }
}

// A write that the power cut short may be whole, and then it's the next startup that sees it.
fn Life.unsaved_faults(self, priority: Priority) -> Int {
  @faults.count((key, history) => {
    saved = max(Witness.saved_count(key.0, key.1), history.surely_saved)
    key.0 == priority and saved < history.accepted
  })
}

fn Life.report(edit self, edit memory: FaultMemory) {
  priority = Priority.all[@rng.below(3)]
  room = @config.priorities.get(priority).codes
  code = @codes[@rng.below(@most_room.get(priority) + 1)]
  var snapshot: Snapshot = [0; 16]
  for edit byte in snapshot { byte = u8(@rng.below(256)) }

  fits = @order.has((priority, code)) or @order.count(key => key.0 == priority) < room
  if not fits {
    expect memory.report(priority, code, snapshot) fails :table_full
    return
  }

  edit history = @faults.get_or_insert((priority, code), History {})
  report = Report { snapshot, ends: @ends.get(priority) }
  was_flush_needed = memory.needs_flush()
  memory.report(priority, code, snapshot) catch refusal {
    expect refusal != :no_erased_space or was_flush_needed
    expect priority == :critical and refusal != :table_full
    expect refusal == :no_erased_space or @scenario.is_worn or Rig.is_dead()

    // A call that the power cut short gave no answer, so its record may have been saved.
    if Rig.is_dead() {
      @order.push_unique((priority, code))
      history.reports.push(report)
    }

    return
  }

  @order.push_unique((priority, code))
  history.reports.push(report)
  history.accepted += 1
}

fn Life.flush(self, edit memory: FaultMemory) {
  memory.flush() catch _ {
    expect @scenario.is_worn or Rig.is_dead()
    return
  }

  expect not memory.needs_flush()
}

fn Life.clear(edit self, edit memory: FaultMemory, priority: Priority) {
  before = copy memory.records(priority)
  change = Change { priority, records: [] }
  memory.clear(priority) catch _ { return @expect_unmade(change, memory, before) }
  @expect_made(change, memory)
}

fn Life.clear_code(edit self, edit memory: FaultMemory, priority: Priority) {
  code = @codes[@rng.below(@most_room.get(priority) + 1)]
  before = copy memory.records(priority)
  change = Change { priority, records: before.filter(record => record.code != code) }
  was_there = memory.clear_code(priority, code) catch _ {
    return @expect_unmade(change, memory, before)
  }

  expect was_there == (change.records != before)
  if was_there { @expect_made(change, memory) } else { expect memory.records(priority) == before }
}

fn Life.end_drive(edit self, edit memory: FaultMemory) {
  befores = Priority.all.map(priority => copy memory.records(priority))
  forgotten: faultmem.Counts? = memory.end_drive() catch _ { none }
  expect if forgotten is none {
    @scenario.is_worn or Rig.is_dead()
  } else {
    not memory.needs_flush()
  }

  for at, priority in Priority.all {
    records = after_a_drive(befores[at], @config.priorities.get(priority))
    if forgotten is some(counts) {
      expect counts.get(priority) == befores[at].size - records.size
    }

    change = Change { priority, records, is_end: true }
    if forgotten is none and memory.records(priority) != records {
      @expect_unmade(change, memory, befores[at])
    } else {
      @expect_made(change, memory)
    }
  }
}

fn Life.expect_unmade(edit self, change: Change, memory: FaultMemory, before: [Record]) {
  expect @scenario.is_worn or Rig.is_dead()
  expect memory.records(change.priority) == before
  if Rig.is_dead() { @half_made.push(change) }
}

// The records that are left were all saved by it.
fn Life.expect_made(edit self, change: Change, memory: FaultMemory) {
  priority = change.priority
  expect memory.records(priority) == change.records
  for code in @codes {
    if change.records.all(record => record.code != code) {
      @faults.retain((key, _) => key != (priority, code))
      @order.retain(key => key != (priority, code))
      Witness.forget(priority, code)
    }
  }

  @ends.get(priority) += Int(change.is_end)
  @mark_saved(priority)
}

fn Life.mark_saved(edit self, priority: Priority) {
  for key in @faults.keys() {
    edit history = @faults.get_or_insert(key, History {})
    if key.0 == priority { history.surely_saved = history.accepted }
  }
}

fn Life.check_startup(edit self, memory: FaultMemory) {
  // Unless all of such a change was made, none of it may have been.
  for change in replace(edit @half_made, []) {
    if memory.records(change.priority) == change.records { @expect_made(change, memory) }
  }

  var behind = ByPriority<Int> { critical: 0, warning: 0, info: 0 }
  for priority in Priority.all {
    records = memory.records(priority)
    expect Set.of(records.map(record => record.code)).size == records.size
    expect records.all(record => @codes.has(record.code) and record.count > 0)

    @order.retain(key => key.0 != priority or records.any(record => record.code == key.1))
    expect records.map(record => (priority, record.code)) == @order.filter(key => key.0 == priority)

    for code in @codes[..@most_room.get(priority) + 1] {
      edit history = @faults.get_or_insert((priority, code), History {})
      found = records.first_where(record => record.code == code)
      count = Int(found?.count else 0)
      expect history.surely_saved <= count <= history.reports.size
      expect count >= Witness.saved_count(priority, code)
      if found is some(record) {
        latest = history.reports[count - 1]
        expect record.snapshot == latest.snapshot
        expect record.age == min(@ends.get(priority) - latest.ends, 255)
      }

      behind.get(priority) += Int(count < history.accepted)
      history.reports.truncate(count)
      (history.accepted, history.surely_saved) = (count, count)
    }
  }

  if @scenario.is_worn { return }
  expect is_true_account(memory.last_shutdown, @reached)
  if @plan is some(plan) { check_progress(memory, plan, behind) }
}

// A note that was being written as the power died may be whole.
fn is_true_account(told: Shutdown, reached: Reached) -> Bool {
  match reached {
    :startup(found) => told == found or told == :no_plan
    :no_note => told == :no_plan
    :torn_first_note => told is :no_plan | :cut_short(_)
    :mid_plan => told is :cut_short(_) | :finished(_)
    :end_of_plan(progress) => told == :finished(progress)
  }
}

// `behind` counts the faults whose last reports were lost.
fn check_progress(memory: FaultMemory, plan: Plan, behind: ByPriority<Int>) {
  var saved = faultmem.Counts { critical: 0, warning: 0, info: 0 }
  if memory.last_shutdown is :cut_short(progress) | :finished(progress) {
    expect progress.waiting == plan.waiting and progress.planned == plan.planned
    saved = progress.saved
  }

  expect memory.last_shutdown != :first_start
  if memory.last_shutdown is :finished(_) { expect saved == plan.planned }
  if saved.warning + saved.info > 0 { expect saved.critical == plan.waiting.critical }

  // A move may have saved a critical record that was still waiting.
  expect behind.critical <= plan.waiting.critical - saved.critical
  expect behind.warning == plan.waiting.warning - saved.warning
  expect behind.info == plan.waiting.info - saved.info
}

test "whenever the power fails, the next startup finds what it should" (seed: u64) {
  set_time_limit(120s)
  live(seed, Scenario {})
}

test "on flash that's wearing out, records stay whole and saved ones stay saved" (seed: u64) {
  set_time_limit(120s)
  live(seed, Scenario { is_worn: true })
}

test "whenever the power fails, ages are exact, and only what should go has gone" (seed: u64) {
  set_time_limit(120s)
  live(seed, Scenario { has_drives: true })
}

test "on flash that's wearing out, each priority has all of an end or none" (seed: u64) {
  set_time_limit(120s)
  live(seed, Scenario { is_worn: true, has_drives: true })
}

test "dips lose no report and count none twice, whenever the power fails later" (seed: u64) {
  set_time_limit(120s)
  live(seed, Scenario { has_drives: seed % 2 == 0, has_dips: true })
}

test "on flash that's wearing out, dips keep every record, and saved ones stay saved" (seed: u64) {
  set_time_limit(120s)
  live(seed, Scenario { is_worn: true, has_drives: seed % 2 == 0, has_dips: true })
}

test "changing the numbers of codes loses no saved record, and stops no startup" (seed: u64) {
  set_time_limit(120s)
  live(seed, Scenario {
    is_worn: seed % 3 == 2,
    has_drives: seed % 2 == 0,
    has_dips: true,
    has_updates: true,
  })
}
