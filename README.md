# faultmem
This Stet package keeps a brake controller's fault records in flash, and gets the critical ones saved even when the power fails.

Writing every fault at once would wear out the flash, so the package holds records in memory and counts their repeats there. It holds no more unsaved critical records than it could write in the few milliseconds that a capacitor gives it after the supply fails. The next startup returns the saved records, and says how far that writing got.

## Try it
Make a project and add the package, where `DIR` is this folder:

```sh
stet new recorder tool empty
cd recorder
stet add DIR brakes/faultmem
```

Put this in src/main.stet. It reports a fault 500 times on the simulated chip that comes with the package, loses the supply, and starts again.

```stet
import brakes/faultmem { Allotment, Budget, ByPriority, Config, FaultMemory }
import brakes/faultmem/flash { Flash }
import brakes/faultmem/simulated { Chip, Rig, SimulatedFlash }

const config = Config {
  sector_size: 4096,
  budget: Budget { capacitor_us: 4000, write_us: 200, erase_wait_us: 2500 },
  priorities: ByPriority {
    critical: Allotment { codes: 16, hold_ticks: 1000 },
    warning: Allotment { codes: 32, hold_ticks: 5000 },
    info: Allotment { codes: 32, hold_ticks: 30_000 },
  },
}

fn main() {
  chip = Chip { sector_size: 4096, sectors: 6, write_us: 200, erase_us: 2500 }
  with Flash, Rig = SimulatedFlash.new(chip) {
    var memory = FaultMemory.open(config)
    if memory.needs_flush() {
      memory.flush() catch worn_out { Log.line("light the warning lamp: {worn_out}") }
    }

    // In each of the controller's cycles, report its faults and then tick.
    for _ in 0..500 {
      memory.report(:critical, 0xc0110) catch refusal { Log.line("not recorded: {refusal}") }
      memory.tick()
      Rig.wait(1000)
    }

    // The supply fails, and the capacitor lasts for 4 ms.
    Rig.lose_supply(capacitor_us: 4000)
    _ = memory.power_failing()
    Rig.power_off()

    Rig.power_on()
    next = FaultMemory.open(config)
    if next.last_shutdown is :finished(progress) {
      Console.print("saved {progress.saved.critical} of {progress.waiting.critical}")
    }

    for record in next.records(:critical) {
      Console.print("{record.code.hex(5)} x {record.count}")
    }
  }
}
```

`stet run` then prints:

```text
saved 1 of 1
c0110 x 500
```

demo/main.stet goes on to a weak capacitor, and a failure during an erase. To use another chip, provide the five operations in flash.stet.

## How it works
**Records.** Each fault code has one record at its priority, which is `:critical`, `:warning` or `:info`. The last two are the *lesser* priorities. A record has a count of its reports, and a 16-byte snapshot from the latest one. Records come back in the order of their first reports.

**Waiting.** A record is *waiting* while it has a report that isn't on the flash yet. Ticks write it once its *holding period* is over, but they write a lesser record only while no critical one is waiting. If the capacitor has no time for one more waiting critical record, `report` writes a record before it accepts the fault.

**The flash.** Each priority has two or more sectors. One is in use, and each write fills one of its 32-byte *slots*. The others are *spares*. Before a sector fills up, the package makes a *move*: it erases a spare, copies the records there, and starts to use that one. Ticks do this for critical records. Lesser ones move only in the calls that flush or clear, or when the flash is new.

**The plan.** The *plan* is what `power_failing` writes when the supply fails. It writes a first *note* for the next startup, the waiting critical records, a second note, and then as many lesser records as it has time and erased space for. From the notes, `open` works out `last_shutdown`, which is one of these:
- `:finished` means that the plan ran to its end, and `:cut_short` that it didn't. Both say how many records it saved.
- `:no_plan` means that it found no note of the last run's plan, as after a loss of power with no warning.
- `:first_start` means that no critical sector was in use, as on new flash. Any lesser records are still returned.

**Dips.** In a *dip*, the supply recovers after the plan. `power_failing` returns a `Halted`, so once the warning has gone and the capacitor is full again, write `memory = halted.carry_on()`. That can't fail, every record is as it was, and those that the plan didn't save go on waiting. The chip has to have kept its power. If it may not have, `open` the memory again, which returns only what was saved.

**Ages.** A record's `age` is the number of drives that have ended since its latest report, up to 255. Only `end_drive` ends one. At each priority, most urgent first, it takes three steps, and if the power dies, each priority has had all three or none.
1. It forgets each record whose age is already at or above the `age_limit`.
2. While fewer places are free than the `reserve`, it forgets the oldest record, or on a tie the one first reported earliest. It never forgets one of age 0.
3. It adds one to the others' ages.

## The calls
| Call | What it does | Longest time on sound flash |
|-|-|-|
| `open(config)` | Reads the records, and makes erased space for critical ones | One write after a plan's second note, unless the critical sector is filling. Otherwise a move. A first start reads every slot, and makes up to three moves. If the chip kept its power, add any erase that's under way |
| `report(priority, code, snapshot)` | Counts a fault, or fails with a `Refusal` | None, unless it has to write. Then `erase_wait_us` and two writes |
| `tick()` | Does the background work | Two writes |
| `power_failing()` | Carries out the plan, and returns a `Halted`, whose `progress` says what it saved | `capacitor_us` |
| `Halted.carry_on()` | Gives the memory back after a dip | One write, unless the critical sector is filling. Then an erase and `n + 2` writes, for `n` critical records |
| `records(priority)`, `plan()` | Return the records, and how many the plan would write | None |
| `flush()` | Saves everything, makes erased space, and erases a critical spare | Several erases |
| `needs_flush()` | Says whether any priority is short of erased space, or no critical spare would erase | None |
| `clear(priority)`, `clear_code(priority, code)` | Forget a priority's records, or one of them | Several erases |
| `end_drive()` | Flushes, forgets and ages records, and returns how many it forgot | Several erases |

Make the calls from one task. Once the supply's warning has come, make `power_failing` the next one. It uses up the memory, so if you keep that in a field, make the field optional and `take()` it.

**Check `needs_flush()` after `open` and `carry_on`,** and from time to time. When it's true, call `flush` at a standstill, which is also the time to clear records or end a drive. If worn flash stops a `flush` or an `end_drive`, it does all that it can and fails with `WornOut`, so light the warning lamp.

## The settings
**The budget** gives worst-case times. Take the time that you need to notice the warning out of `capacitor_us`. The plan has time for `(capacitor_us - wait) / write_us - 4` records, where `wait` is `erase_wait_us` during an erase, and otherwise 0. The four writes are the two notes, and two for a call that the warning interrupted. In the example, that's 16 records, or 3 during an erase. Give it time for all the critical faults that can recur for long. If the chip can suspend an erase, go by the smaller number.

**Each priority's `Allotment`** has these settings, and all but `sectors` may change between startups.
- `codes` is the number of places for records. While none is free, new codes are refused with `:table_full`. Lowering it loses no saved record.
- `hold_ticks` is the holding period.
- `sectors` is 2 by default. With more, each one wears more slowly.
- `age_limit` is from 1 to 255, or none by default. `reserve` is 0 by default, and `open` fails if it's more than `codes`. Both act only when a drive ends.

**A sector** needs `4 * codes + 9` slots for critical records, or `2 * codes + 2` for lesser ones. So sectors of 4 KiB allow 29 and 63 codes. `open` fails if it finds more records than that.

## Limits
**When the power fails**
- Two critical faults that keep recurring can keep all lesser records off the flash until a flush or the plan, and the plan may not have time for them all.
- After a run that didn't end with a finished plan, lesser records have no erased space until you flush. Their reports are accepted, but the plan can't save them.
- If the chip kept its power through a reset, `open` first waits out any erase, even one for lesser records. With erases of 45 ms, it can take 90 ms.
- A startup that the power cuts short can use up the last plan's account. The next one then says `:no_plan`, though it returns the records.
- If the supply fails while `carry_on` waits for an erase, the critical records are safe, but lesser ones that are still waiting are lost.
- A report that the power lost doesn't renew an age, so a fault that recurred just before a reset can be forgotten when the next drive ends.
- Nothing says which priorities an `end_drive` reached before the power died. Calling it again for the same drive would age those twice.

**With more recurring critical faults than the plan has time for**
- Each fault too many costs a write each time that the faults come round. With time for 12 records, 1,000 rounds of 12 faults take 122 writes, and of 13 faults 1,291. It costs about two if the faults come in bursts or in a changing order, and at worst each report is a write.
- Those faults are refused if they outrun the erases. One fault too many is enough if you tick before a cycle's reports and not after, since an erase that a report has suspended stands still until the next tick.

**On worn flash**
- The critical records survive one failed write in a run. Each further one can lose a record from a full plan.
- If the critical records have no erased space and no sector to move to, their reports are refused, and `needs_flush()` is true. With two sectors, one that's worn out and one reset are enough. Lesser records can still be flushed, aged and cleared, but `last_shutdown` may be stale.
- Ticks give up on the critical spares after three failed erases for each, and `needs_flush()` is then true. Reports go on as usual while erased space lasts. A flush tries each spare again, and fails if none erases.
- Other wear goes unseen until a move, since only a critical spare is tried in advance, and only by erasing it. A worn first slot rules a sector out, and so do too many others. Ticks then erase that spare again and again, and no flush is needed until erased space runs out.
- At the most lesser codes that a sector allows, one worn slot can rule out that sector.
- With three critical sectors, a worn-out one can make a good one wear about 40 times as fast, with no flush needed.
- An `end_drive` that fails has still ended the drive wherever the flash allowed, so don't call it again for that drive. It gives no counts, but `records` shows what's left.
- `open` and `carry_on` may take several erases.

**After an update**
- To change `sector_size` or `sectors`, erase the flash first. Otherwise `open` fails with `:other_layout`. It can only see the flash that the new settings cover, so if all the old sectors in use begin beyond that, it's a first start, and their records aren't returned.

**What it assumes of the chip**
- It has only run on the simulated one.
- The flash is like NOR flash. An interrupted write or erase can leave any bits at 1, and what it leaves reads the same each time.
- A failed write that changed no bit can't be seen, so a startup's own writes may be made again in the same slots. If all the writes of a startup or a `carry_on` fail that way, and then an erase is cut short but reads as blank, that sector can be taken to be erased. Every write is still read back.
- Saved data doesn't decay. A checksum keeps a decayed slot from being returned, but there's no second copy, so counts and ages can then be out of date. If a sector's first slot decays, that priority's records are lost or go back to an earlier sector's, even ones that were cleared.
- Starting or polling an erase takes no longer than `write_us`, and the times above count each as a write. `write_us` also has to allow for the code between writes, and `pause_erase` takes no longer than `erase_wait_us`.

## What's proved
`stet prove` proves these rules for every input. They go by what the package keeps track of, such as the free slots and whether an erase is under way. That those match your settings and the chip is only tested.

**Counting and forgetting**
- An accepted report adds exactly one to its own record's count, up to 2^32 - 1, keeps its snapshot and makes its age 0. A refused report, a tick, a flush and a dip change no record.
- A new code is accepted only while it has a free place. A lesser report is refused only for a full table, and a critical one only for that, a lack of erased space or a failed write.
- If a report is refused for lack of erased space, `needs_flush()` was true before it. A `flush` or an `end_drive` that succeeds leaves it false, no record waiting, and a critical spare erased.
- `clear` and `clear_code` forget just what you name, or nothing if they fail. They fail only if their own priority's move did.
- `end_drive` leaves each priority just the records that its limit and reserve allow, each one drive older. Or else that priority's move failed, its records are as they were, and the call fails. The proof ranks the records all at once, and that this matches the three steps is only tested.

**Saving.** Here a record is *saved* if it was read back whole from the sector in use. That a move really writes and checks its copies is only tested.
- After every call, each record is either waiting or saved as it stands. No saved count is more than the one in memory, and none goes down unless its record is cleared or forgotten.
- However a write or an erase is torn, a slot is either refused or exactly what was written.
- A priority never erases the sector that it's using, and no two are allotted the same one.
- `open` writes and erases nothing if it fails. `carry_on` writes and erases only in the critical sectors, and so does `open`, except at a first start.

**The plan**
- After every call, the waiting critical records fit the budget, allowing for any erase. Each has an erased slot kept for it, unless a plan has taken those, which needs at least two failed writes.
- If the warning comes just as a report or a tick begins, and the plan then has a record to write, both are over within `capacitor_us`, so long as the driver keeps to the budget's times.
- If at most one write has failed in the run, the plan leaves every critical record saved with its full count. It has finished with the critical sector before it writes a lesser record.
- What the plan counts as saved was saved, and had waited longest at its priority. If no write fails, it saves all that it planned to. That it plans as many lesser records as it could is only tested.
- `flush`, `end_drive` and the calls that clear save the waiting critical records before they move, age or forget anything, or write a lesser record, unless failed writes have left no slot to spare.

**Time and memory**
- A report or a tick makes at most two writes, counting starts and polls of an erase. A tick never waits for an erase, and a report waits at most once.
- A lesser report writes nothing and changes nothing about critical records. A tick that leaves a critical record waiting saves no lesser one.
- `report`, `tick` and `power_failing` don't panic or loop forever, whatever the chip answers, except that the count of ticks overflows after 2^56. No other index, sum or contract can fail in any call, and only `open` allocates memory. All this leaves out the driver, including the simulated one.

The other calls aren't proved to end, since they poll until the driver says that an erase is over.

## What's only tested
The proofs stop where the power does. So it's only tested that the next startup finds what was saved, in order, and tells truly how far the plan got. It's also only tested that a slot is erased before it's written, that ticks get their work done, and that a flush succeeds on sound flash. `stet test` runs the tests, and tests/ has a file for each subject. These are the widest:
- **Lifetimes.** Random controllers go through 40 runs each, some with dips, ends of drives, changed codes or worn flash. The power dies at any microsecond, and each startup is compared with a history of the reports. Its account of the last run is checked there only on sound flash.
- **Lesser records delay nothing.** The same critical faults are run with and without lesser ones, and have to give the same answers, writes and erases at the same microseconds. Only the plan and the calls that flush or clear may return later.
- **Failing flash.** Each write of a random run fails in turn, and no accepted critical count may be lost. Other runs have worn slots, spares that stop erasing, or a supply that sags.
- **Times and wear.** Random runs time reports, ticks and the plan on the slowest drivers allowed, and `carry_on` against a startup in its place. Random storms of faults have to keep to their costs in writes. Faults that fit the plan mustn't be refused on a sound chip that can't suspend an erase.
- **Updates.** Flash from an earlier version has to give the same records and account, with every age 0. Flash of another layout has to be refused.

NOTES.md lists the rules that must always hold, and the finer points that this page leaves out.

## Speed
bench/main.stet times the package on a flash that's only memory. On a server's core, a repeat takes about 10 ns, a record of the plan about 100 ns, and a dip with nothing waiting about 200 ns. With sectors of 1 MiB and 8,189 codes at each priority, those stay the same. A startup then takes 3 to 5 ms however many drives have ended, and ending one takes 0.3 ms, or 2 ms if it forgets records.
