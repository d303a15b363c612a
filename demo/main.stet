// A simulated brake controller that loses its supply three times.

import faultmem { Allotment, Budget, ByPriority, Config, FaultMemory, Priority, Progress }
import faultmem/flash { Flash }
import faultmem/simulated { Chip, Rig, SimulatedFlash }

// This chip can't suspend an erase, so the budget has to allow for a whole one.
const chip = Chip { sector_size: 4096, sectors: 6, write_us: 200, erase_us: 2500 }

const config = Config {
  sector_size: 4096,
  budget: Budget { capacitor_us: 4000, write_us: chip.write_us, erase_wait_us: chip.erase_us },
  priorities: ByPriority {
    critical: Allotment { codes: 16, hold_ticks: 1000 },
    warning: Allotment { codes: 32, hold_ticks: 5000 },
    info: Allotment { codes: 32, hold_ticks: 30_000 },
  },
}

const tick_us = 1000

const pump_stalled: u32 = 0xc0110
const valve_open_circuit: u32 = 0xc0060
const low_voltage: u32 = 0xc0800
const wheel_sensor_noise: u32 = 0xc0035
const bus_retry: u32 = 0xd0073

fn main() {
  with Flash, Rig = SimulatedFlash.new(chip) {
    var memory = start()
    Console.print("  The pump stalls and a sensor is noisy, in every tick for 10.5 s.")
    writes_before = Rig.writes()
    for _ in 0..10_500 {
      memory.report(:critical, pump_stalled)
      memory.report(:warning, wheel_sensor_noise)
      memory.tick()
      Rig.wait(tick_us)
    }

    Console.print("  21000 reports took {Rig.writes() - writes_before} flash writes.")
    lose_supply(memory, capacitor_us: 4000)

    memory = start()
    report_a_burst(edit memory)
    lose_supply(memory, capacitor_us: 700)

    memory = start()
    memory.tick()
    report_a_burst(edit memory)
    lose_supply(memory, capacitor_us: 4000)

    _ = start()
  }
}

fn report_a_burst(edit memory: FaultMemory) {
  Console.print("  Five faults are reported at once.")
  memory.report(:info, bus_retry)
  memory.report(:warning, low_voltage)
  memory.report(:warning, wheel_sensor_noise)
  memory.report(:critical, valve_open_circuit)
  memory.report(:critical, pump_stalled)
}

fn lose_supply(take memory: FaultMemory, capacitor_us: Size) {
  when = if Rig.is_erasing() { " during an erase" } else { "" }
  Console.print("  The supply fails{when}, and the capacitor lasts {capacitor_us} us.\n")
  Rig.lose_supply(capacitor_us)
  _ = memory.power_failing()
  Rig.power_off()
}

fn start() -> FaultMemory {
  Rig.power_on()
  memory = FaultMemory.open(config)
  Console.print(match memory.last_shutdown {
    :first_start => "Startup: the flash is new."
    :no_plan => "Startup: no plan was begun."
    :cut_short(progress) => "Startup: the plan was cut short. {describe(progress)}"
    :finished(progress) => "Startup: the plan finished. {describe(progress)}"
  })

  for priority in Priority.all {
    for record in memory.records(priority) {
      Console.print("    {priority.name.pad_end(8)} {record.code.hex(5)} x {record.count}")
    }
  }

  // A flush waits for erases, so this controller leaves it for a standstill, which never comes.
  if memory.needs_flush() { Console.print("  Lesser records need a flush.") }
  memory
}

fn describe(progress: Progress) -> Text {
  parts = Priority.all.map(priority => {
    "{progress.saved.get(priority)}/{progress.waiting.get(priority)} {priority.name}"
  })

  "It saved {parts.join(", ")}."
}
