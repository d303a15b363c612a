# faultmem
A fault memory that delays flash writes to save wear, while always keeping its backlog of critical records small enough to save on a dying capacitor.

It holds fault records in memory and combines their repeats. It keeps erased flash ready, and a plan of what to write when the supply fails. The next startup returns the saved records and says how far the plan got. If the supply comes back instead, it carries on with nothing lost. Old records can age out, so that new faults have room.

Add it to a project with `stet add DIR brakes/faultmem`. This program runs on the simulated chip that comes with it:

```stet
import brakes/faultmem { Allotment, Budget, ByPriority, Config, FaultMemory }
import brakes/faultmem/flash { Flash }
import brakes/faultmem/simulated { Chip, Rig, SimulatedFlash }

const config = Config {
  sector_size: 4096,
  budget: Budget { capacitor_us: 4000, write_us: 200, erase_wait_us: 2500 },
  priorities: ByPriority {
    critical: Allotment { codes: 16, hold_ticks: 1000 },
    warning: Allotment { codes: 32, hold_ticks: 5000 },
    info: Allotment { codes: 32, hold_ticks: 30_000 },
  },
}

fn main() {
  chip = Chip { sector_size: 4096, sectors: 6, write_us: 200, erase_us: 2500 }
  with Flash, Rig = SimulatedFlash.new(chip) {
    var memory = FaultMemory.open(config)
    if memory.needs_flush() {
      memory.flush() catch worn_out { Log.line("light the warning lamp: {worn_out}") }
    }

    for _ in 0..500 {
      memory.report(:critical, 0xc0110) catch refusal { Log.line("not recorded: {refusal}") }
      memory.tick()
      Rig.wait(1000)
    }

    // The supply dips as the engine cranks, and recovers.
    halted = memory.power_failing()
    memory = halted.carry_on()
    memory.report(:critical, 0xc0110) catch refusal { Log.line("not recorded: {refusal}") }

    Rig.lose_supply(capacitor_us: 4000)
    _ = memory.power_failing()
    Rig.power_off()

    Rig.power_on()
    next = FaultMemory.open(config)
    if next.last_shutdown is :finished(progress) {
      Console.print("saved {progress.saved.critical} of {progress.waiting.critical}")  // 1 of 1
    }

    for record in next.records(:critical) {
      Console.print("{record.code.hex(5)} x {record.count}")  // c0110 x 501
    }
  }
}
```

demo/main.stet goes on to a weak capacitor, and a failure during an erase. To use another chip, provide the five operations in flash.stet.

| Call | What it does | Longest time on the flash |
|-|-|-|
| `open(config)` | Reads the records, sets `last_shutdown`, and makes erased space for critical records | One write if the last plan wrote its second note, unless the critical sector is filling. Otherwise an erase, and a copy of the critical records. Several erases on worn flash or at a first start, which also reads every slot |
| `report(priority, code, snapshot)` | Counts a fault and keeps its 16 bytes, or fails with a `Refusal` | None, unless a critical record doesn't fit the budget: then `erase_wait_us` and two writes |
| `tick()` | Writes what's been held long enough, and makes erased space for critical records | Two writes |
| `power_failing()` | Carries out the plan. It uses up the memory, and returns a `Halted`, whose `progress` says what it saved | `capacitor_us` |
| `Halted.carry_on()` | Gives the memory back after a dip, and makes erased space for critical records | One write, unless the critical sector is filling. Then an erase and `n + 2` writes, for `n` critical records. Several erases on worn flash |
| `records(priority)`, `plan()` | Return the records, and how many of those that are waiting the plan would write | None |
| `flush()` | Saves everything, makes erased space, and erases a spare critical sector. If worn flash prevents that, it saves all it can and fails with `WornOut` | Several erases |
| `needs_flush()` | Says whether a new critical code would be refused for lack of erased space, no spare critical sector would erase, or lesser records are short of space | None |
| `clear(priority)` | Forgets those records | Several erases |
| `clear_code(priority, code)` | Forgets one record, and says whether it was there | Several erases, or none if it wasn't there |
| `end_drive()` | Flushes, forgets old records and ages the rest, and returns how many it forgot at each priority. On worn flash it does all it can and fails with `WornOut` | Several erases |

The times of `report`, `tick` and `power_failing` include starting and polling an erase, each of which counts as one of their writes. In the other calls, an erase lasts from when the driver is asked to start it until a poll has said that it's over.

Make the calls from one task. In each cycle, call `tick` after the reports, since an erase that a report has suspended stands still until the next tick. Once the supply's warning has come, make `power_failing` the next one.

## Dips
If the supply recovers after the plan, call `carry_on` once the warning has gone and the capacitor is full again. It can't fail, and allocates nothing. Every record is as it was, and so are the settings and `last_shutdown`. What the plan had no time for goes on waiting, in the same order and without its holding period starting again. **The chip has to have kept its power.** If it may not have, drop the `Halted` and `open` the memory again, which returns only what was saved.

Both calls take the value that they're called on, so nothing else can come between them. If you keep the memory in a field, make that optional and `take()` it.

**Its longest time on sound flash is an erase and `codes + 2` writes,** for the critical `codes`, or the records if there are more of those, and it never takes longer than a startup would in its place. With 16 codes, writes of 200 µs and erases of 45 ms, that's 48.6 ms. It's usually one write. But each dip uses three slots of the critical sector besides its records', and when that's filling, `carry_on` moves to the next one, and waits for its erase unless ticks have already done that. If the supply fails for good in that time, the critical records are safe, but lesser ones that are still waiting are lost.

**Check `needs_flush()` afterward,** as after `open`. Plans use up the lesser records' erased space, and on worn flash the critical ones may have none.

## Ages
A record's `age` is the number of drives that have ended since its latest report, up to 255. Only `end_drive` ends one, so call it at a standstill. Each priority's `Allotment` has two settings, which may change between startups and act only when a drive ends:
- `age_limit`, from 1 to 255. By default there's none.
- `reserve`, the places to keep free for new codes. It's 0 by default, and `open` fails with `:reserve_too_large` if it's more than `codes`.

At each priority, most urgent first, `end_drive` forgets each record whose age is already at or above the limit. While fewer places are free than the reserve, it then forgets the oldest, or on a tie the one first reported earliest, but never one of age 0. Last, it adds one to the others' ages. If the power dies, each priority has had all three steps or none.

**A report that the power lost doesn't renew an age,** since the age is saved with the count and the snapshot. So a fault that recurred just before a reset can still be forgotten when the next drive ends. The same goes for a lesser report that the plan had no time or room for.

**An `end_drive` that fails has still ended the drive** wherever the flash allowed, so don't call it again for the same drive. It doesn't say how many it forgot, but `records` shows what's left.

An end that forgets nothing costs one write more than a `flush` at each priority that has records, and the moves that those bring on. Forgetting any number of a priority's records, or clearing one code, costs a move: an erase, and a copy of the others. With the settings above and full tables, 1,000 drives that each have an end and a plan take 8,860 writes and 109 erases.

## Choosing the settings
**The budget.** The plan has time for `(capacitor_us - wait) / write_us - 4` records, where `wait` is `erase_wait_us` if an erase is under way, and otherwise 0. The four writes are two for a call that the warning interrupted, and two for the notes that the next startup reads, which go before and after the critical records. Above, that's 16 records, or 3 during an erase. Give worst-case times, and take the time that it takes you to notice the warning out of `capacitor_us`.

That number is also the most critical records that are held. An erase doesn't begin until the backlog is small enough to wait for it, which costs about two writes for each record that has to leave. On a chip that can't suspend an erase, one report then waits it out. On one that can, faults beyond the smaller number are too many for as long as the erase lasts, so go by that number. A record that comes due waits until an erase or a move is over, and also for a move that's about to begin if its write could get a report refused.

**More critical faults than the plan has time for.** A fault that finds the backlog full is written directly, and the others go on waiting. But if a waiting record hasn't been reported since that fault's last direct write, it's taken to have stopped, and is written to make room instead. Of several, it's the newest in the backlog if that's among them, and otherwise one that has sat through the most direct writes. So that records come back in the order of their first reports, one that has never been saved is always written before a later one.
- *The cost.* Faults that recur in a fixed order cost one write in each round for each fault too many, on top of the holding periods' writes and the moves between sectors. With time for 12 records, 1,000 rounds of 12 faults take 122 writes, of 13 faults 1,291, and of 14 faults 2,487. Replacing a fault that has stopped usually takes one direct write more.
- *The limit.* The rule goes by the past, and can take a fault to have stopped when it hasn't. If the order changes in each round, a fault too many costs about two writes in a round. If each fault comes in a burst of repeats, it costs two, plus two in all. At worst, when each report is of a fault that isn't waiting, each is a write. And the faults too many still wear the flash at their own rate, and are refused if they outrun the erases, so give the plan time for all that can recur for long.

**The flash.** Each priority has two or more sectors of its own. A record takes 32 bytes, and a sector has to have room for `4 * codes + 9` critical records, or `2 * codes + 2` lesser ones. So sectors of 4 KiB allow 29 and 63 codes.

**Changing `sector_size` or `sectors`** takes erasing the flash first. Otherwise `open` fails with `:other_layout` and changes nothing. Before a first start, it reads all the flash that the settings cover, and fails if a sector that another layout put to use begins anywhere in it. **It can't see beyond that.** If all such sectors begin further on, it's a first start, and their records aren't returned.

**Changing `codes`** between startups loses no saved record. While a priority has as many records as its `codes`, or more, it has no free place, and new codes are refused with `:table_full`. Everything else works as usual. A reserve of 0 still forgets nothing, and a larger one forgets until its places are free, but it can't be more than the new `codes`. `open` fails with `:too_many_records` only if a priority has more records than its sector size allows codes.

**Lesser records** (`:warning` and `:info`) are written only while no critical one is waiting (NOTES.md has the exceptions, for worn flash), and their sectors are erased only by `flush`, `end_drive`, `clear`, `clear_code` and a first start. **Check `needs_flush()` after `open` and `carry_on`,** and from time to time, and call `flush` at a quiet moment when it's true. After a run that didn't end with a finished plan, lesser records have no erased space until you do. Their reports are accepted and held meanwhile, but the plan counts and saves only those that it has room for.

**A worn-out spare.** Ticks and reports give up once three erases for each spare critical sector have failed in a row, and `needs_flush()` is then true. `flush` tries each spare again. If one erases, all is as usual. Otherwise it saves all it can and fails with `WornOut`, as `end_drive` does, and a flush is still needed, so light the warning lamp. Critical reports are accepted, held and planned as usual while their erased space lasts. The next run tries the spares afresh, so `needs_flush()` can be false until its ticks or a flush have.

**Some wear goes unseen until a move,** since a spare is only tried by erasing it.
- *Worn slots in a spare that erases.* A worn first slot rules that sector out, and so do too many others. A move that fails for this doesn't light the lamp either: ticks erase the sector and try again, and `needs_flush()` and `flush` only tell of it once the critical records have no erased space.
- *The sector that's in use,* which isn't erased until the records have moved out of it, and a spare that wears out after its erase.
- *The lesser records' spares,* which are only erased for a move.

**Worn-out flash.** If the critical records have no erased space and no sector left to move to, their reports are refused. With two sectors, one that's worn out and one reset are enough, and more `sectors` put it off. `needs_flush()` is then true and `flush` fails with `WornOut`, so light the warning lamp. `open` still returns the records, and lesser ones can still be flushed, aged and cleared. But no note can be saved, so **`last_shutdown` may be stale** in this state, and its counts of lesser records wrong.

## What's proved
These rules go by what the library keeps track of, such as each table's size, the free slots and whether an erase is under way. That those match your settings and the chip is only tested.

**Counting**
- An accepted report adds exactly one to its own record's count, up to 2^32 - 1, keeps its snapshot and makes its age 0. A new code goes last, and no code has two records. A refused report changes no record.
- `tick` and `flush` change no record, and a `flush` that succeeds leaves none waiting. `clear` forgets all of one priority's records, or none if it fails.
- A new code is accepted only while its priority has fewer records than the `codes` that `open` was given.
- A lesser report is refused only for a full table, and a critical one only for that, a lack of erased space or a failed write.
- If a report is refused for lack of erased space, `needs_flush()` was true before it. After a `flush` that succeeds, it's false.
- A `flush` or an `end_drive` that succeeds leaves a spare critical sector erased. Once the spares have been given up on, `needs_flush()` is true, and no report or tick changes that or starts an erase. When they're given up on is only tested.
- Even a `flush` that fails leaves a lesser record waiting only if a move of its own sectors failed. A `clear` fails only if its own priority's move did.

**Ages and forgetting**
- After `end_drive`, each priority has just the records that its limit and reserve leave, in order, each one drive older and otherwise the same, and its sector holds those and no others. If a move of its own sectors fails, it may instead be left as it was, and then the call fails. The proof ranks the records by age all at once. That this matches forgetting them one at a time is only tested.
- It never forgets a record of age 0, nor one below the limit if the reserve is 0 or its places are already free.
- If it succeeds, its counts are right, no record is waiting and `needs_flush()` is false.
- It's done with the critical records before it begins on the lesser ones.
- At a priority with nothing to forget and a slot to spare, ageing takes at most one write and no erase, unless that write fails. The flushes that `end_drive` makes before and after it may take more.
- `clear_code` takes out just that record, says whether it was there, and leaves it out of the sector. If it wasn't there, the flash isn't used. It fails only if its own priority's move did, and then changes no record.
- `open` succeeds only if each reserve fits its codes, and writes and erases nothing if it fails.

**Saving.** Here a record is *saved* if it was read back whole from the sector that's in use, and each end of a drive that was read back after it adds one to its age. That a move to another sector really writes and checks its copies is only tested.
- After every call, each record is either waiting or saved with its present count, snapshot and age. No saved count is more than the one in memory.
- No write and no move to another sector lowers a saved count, except to clear or forget that record.
- A whole slot reads back as it was written. However a write or an erase is torn, a slot is either refused or exactly what was written. That doesn't rest on a checksum's luck.
- The log never erases the sector that it's using, and no two priorities are allotted the same one.

**The plan**
- After every call, the critical backlog fits the budget, allowing for an erase if one is under way.
- If the warning comes just as a `report` or a `tick` begins, and the plan then has a record to write, both are over within `capacitor_us`. That allows `write_us` for each write, `start_erase` and `poll_erase`, and `erase_wait_us` for each `pause_erase`.
- Each record in that backlog has a free slot kept for it. Only a dip can leave it short, and only if at least two writes and then `carry_on`'s move have failed. It's never short after a critical report that was accepted.
- The plan makes no more writes than the budget has time for, waits for an erase at most once, and starts or resumes none.
- It writes no record that isn't waiting, and those that it counts as saved are the ones that had waited longest at each priority.
- If at most one write has failed in the run, the plan's own included, it leaves every critical record saved with its full count. If it can't save all the critical ones that it planned to, it leaves the lesser ones alone.
- If none of its writes fails, it saves as many lesser records as it planned. That it plans as many as it has time and room for is only tested.
- It has made all its writes to the critical records' sector before it writes a lesser record.
- `flush`, `end_drive`, `clear` and `clear_code` save the critical backlog before they move, age or forget anything, or write a lesser record, unless failed writes have taken every slot but the backlog's own.

**Dips**
- Whatever the chip answers, the plan and then `carry_on` change no record, nor their order, the settings, the count of ticks or `last_shutdown`.
- The records that the plan saved stop waiting. The others wait on in the same order, and since the same tick, unless they're critical and `carry_on` tries a move.
- Unless its move fails, `carry_on` leaves erased space for a critical report, and takes none from the lesser records. All that's proved of the other calls holds after it too.
- It writes and erases only in the critical records' sectors. Unless it moves or a write fails, it makes at most one write and no erase. That it moves only when the sector is filling, and how long that takes, are only tested.

**Time and memory**
- `report` and `tick` each make at most two writes, starts of an erase and polls in all, and a tick never waits for an erase. A report waits for an erase at most once, and starts or resumes none after that. A lesser report writes nothing, leaves any erase alone and changes nothing about critical records, and a tick that leaves a critical record waiting saves no lesser one.
- Unless it's a first start, `open` writes and erases only in the critical records' sectors.
- `report`, `tick` and `power_failing` don't panic or loop forever, whatever the chip answers. The one exception is that the count of ticks overflows after 2^56.
- No other index, sum or contract can fail in any call, whatever is in the flash. That leaves out the simulated chip, which panics if it's misused.
- No call but `open` allocates memory. The compiler checks that.

Those last three assume that your driver's operations return, and don't panic or allocate. `open`, `carry_on`, `flush`, `end_drive`, `clear` and `clear_code` aren't proved to end, since they poll until the driver says that an erase is over.

## What's only tested
The proofs stop where the power does. That the next startup finds what was saved, and tells truly how far the plan got, is only tested. So is that records are first saved, and come back, in the order of their first reports, and that a slot is erased before it's written. Nor is it proved that the background work gets done: that ticks write a record when its holding period is over and make erased space, and that the calls that wait for erases succeed on sound flash.
- **Lifetimes.** Random controllers, each with its own sector size and allotments, go through 40 runs of reports, flushes and clears, some on flash that's wearing out. A run ends at any microsecond, with a full, weak or missing capacitor, or with a reset or a recovered supply that leaves the chip powered. Each startup is compared with a history of the reports, and with the writes that were seen to reach the flash, for whole records, their order, and counts that are neither overstated nor lost. Its account of the last run is checked there only on flash that isn't worn.
- **Ages.** More lifetimes also end drives and clear codes, with limits and reserves that change between startups. Each end is compared with a model that takes the three steps one record at a time. Each startup has to find all of an end or none at each priority, the exact ages, and no record that was forgotten. On flash with many worn slots, an end has to fail just when a twin's `flush` does or a priority is left as it was. The wear of 1,000 drives, and the time of their startups, are tested by an example.
- **Dips.** More lifetimes also dip, and the power may die in either call. Their startups are checked in the same way, so a dip's plan mustn't be told as the last one. On sound flash, `carry_on` is timed against a startup in its place after random runs, and against its longest time. Examples cover a dip in an erase or a move, any two worn slots, a backlog that's left with no slots, and a supply that sags again.
- **Slow drivers.** Random runs time each report and tick, and then a call and the plan together, with drivers as slow as is allowed, writes from 1 µs, and erases that fail.
- **Failed writes.** Each write of a random run, with or without dips, is made to fail in turn, and the next startup has to find every accepted critical count. The account is also checked with any two of a small plan's critical slots worn, and any two of its lesser ones. Random storms have to recover from three worn slots in each critical sector, and a run has to be safe after startups that lose their first writes and then die.
- **Worn-out spares.** Any of the critical sectors stop erasing, and start again, in random runs of reports, ticks, flushes and ends. A flush has to be needed just while no spare erases, after at most three tries of each, and to fail only after trying each again.
- **Lesser records delay nothing.** The same critical faults are run with and without lesser ones, through flushes, clears and six startups, and have to give the same answers, writes and erases at the same microseconds. That covers the time that `open` takes, capacitors that die in any of the plan's writes, and critical flash that's wearing out. More such runs also end drives and clear critical codes, and have to forget the same records and give the same ages. Others dip, and have to carry on in the same time. Only the plan and the calls that flush or clear may return later.
- **Updates.** Flash from the version whose last note came after the lesser records has to give the same records and account, with every age 0, wherever its plan stopped. More lifetimes and twin runs change the numbers of codes between startups, each of which has to succeed and find every saved record. Flash of one random layout is opened under another, which has to fail whenever one of its sectors is in sight.
- **Wear.** The holding periods are tested by examples, and the costs of too many recurring faults on random storms. So is that faults which fit the plan cost no more for recurring faster, and aren't refused, on a sound chip that can't suspend an erase. The storms that mustn't be refused have holding periods from 0 ticks, and find the sector at any fill.

## What it assumes
- The flash is NOR-like: an interrupted write or erase can leave any bits at 1, even all of them, and what it leaves reads the same each time.
- A write that failed or was cut short without changing a bit can't be seen, so a startup's own writes may be made again in the same slots. If all the writes of a startup or a `carry_on` fail that way, and then an erase is cut short but reads as blank, that sector can be taken to be erased. Every write is still read back.
- Saved data doesn't decay. A CRC keeps a decayed record from being returned, but there's no second copy, so an older count and its greater age may be returned in its place, and a decayed end of a drive leaves ages too low. If the first slot of a sector decays, that priority's records are lost or go back to an earlier sector's, even ones that have been cleared or forgotten.
- `start_erase` and `poll_erase` each take no longer than `write_us`, which also allows for the code that runs between writes, and `pause_erase` no longer than `erase_wait_us`. The simulated chip keeps to that if the budget has its times.
- It has only run on the simulated chip.

## Speed
bench/main.stet times the package on a flash that's only memory. On a server's core, a repeat takes about 10 ns, a record of the plan about 100 ns, and a dip with nothing waiting about 200 ns. With the largest sectors (1 MiB) and 8,189 codes at each priority those stay the same, a startup takes 3 to 5 ms however many drives have ended, a first start about as long to read all the flash, and an end takes 0.3 ms, or 2 ms if it forgets records. All of its memory is allocated in `open`.
