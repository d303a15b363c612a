# Reviews

## 2027-01-07, at dc0070b
Two bugs, both at an edge. I found none in dips or `carry_on`. Unless it says otherwise, each case has the chip and settings of tests/controller.tests, and begins with `open` and `flush` on a new chip.

**What I tried,** in tests that aren't committed:
- README.md's example, built as another project.
- 800 lifetimes with frequent dips, half on worn flash, whose capacitor, holding periods and numbers of codes change between startups.
- 2,000 controllers on worn slots, comparing each plan's own account with the next startup's, after dips.
- 1,000 storms of faults that fit the plan, with dips and restarts. None was refused, and ticks saved them all.
- Full tables in sectors of 1 MiB, through dips, ends and a restart.
- A driver that's as slow as README.md allows, other sector sizes on the same flash, and the gaps below.

### Bugs
**1. An accepted critical count is lost, on a full capacitor with one failed write, if `start_erase` is slow.**
- *Input.* There are 17 critical codes, and the driver's `start_erase` takes 200 µs. Report critical 1 to 17, and flush. Report them in that order 72 more times, tick 19 times, which completes a move, and report 1 to 16. Wear out the slot at 4096 + 25 * 32. The warning comes, with 4,000 µs of capacitor, just as a report of 17 begins. When that returns, call `power_failing`, cut the power, and `open`.
- *Right answer.* All 17 have a count of 74, by rule 1 of NOTES.md. README.md allows `start_erase` to take as long as a write, and says that a report takes at most `erase_wait_us` and two writes, or 430 µs.
- *What it did.* The report took 600 µs. Code 16 came back with 73, and the account was `:cut_short` with 14 of 15 saved. That also happens at 180 µs, but not at 170. With no worn slot the counts are right, but the plan still overruns the capacitor: it's `:cut_short`, and a flush is needed.

**2. A much larger `sector_size` can erase every record without warning.**
- *Input.* The chip has 48 sectors. Report critical 1 and warning 1, and flush. Cut the power, `open`, flush, carry out the plan and cut the power. Now `open` with a `sector_size` of 32,768, and a driver that erases eight sectors at a time, as an update might do to allow more than 29 critical codes.
- *Right answer.* It fails with `:other_layout` and changes nothing, as it does for 8,192 and 16,384. NOTES.md says that a startup does so on sectors that were laid out differently, though it also tells the user to erase the flash first.
- *What it did.* It succeeded, said `:first_start` ("the flash had no fault memory in it"), returned no records, and erased the old ones.

### For the owner to decide
README.md or NOTES.md allows each of these, but they could hurt a user.
1. **A worn-out spare sector gives no warning until critical reports are refused.** With sector 1 worn out, `flush` succeeds and `needs_flush()` is false, while ticks erase that sector about 22 times a second. After one reset, critical reports are refused. If the chip can't suspend an erase (`erase_wait_us` 45,000), the plan meanwhile has time for nothing, so 0 of 5 waiting warnings were planned. There, one fault that recurred every 10 ticks was written at each report, and refused after 123. On sound flash, all 30,000 were accepted.
2. **One decayed bit in a sector's first slot loses that priority's records.** With a bit set in the critical sector's, 16 saved records were gone, and the account was `:first_start`, though a saved warning was returned.
3. **A supply that fails for good during `carry_on`'s move loses lesser records.** With no flush or ticks, and 34 dips before the ticket's case 1, the next startup had 16 of the 31. With no earlier dips it had all 31. Dips come in runs when an engine cranks.
4. **Calling `tick` before the reports, and not after, gets critical reports refused.** With 17 faults in each cycle, one too many, refusals began in the 55th cycle, and 1,086 of 17,000 were refused.
5. **Two worn slots in a full plan lose a critical record.** With slots 3 and 4 worn, 15 of 16 came back.
6. **At the most lesser codes that a sector allows, one worn slot rules out that sector.** With 63 warnings and slot 5 of sector 3 worn, the flush after a second round of reports failed, with 62 still waiting.
7. **`open` can take an erase longer than README.md's table says,** if the chip kept its power. Only NOTES.md says so. It took 45 ms after a finished plan that had suspended an erase, and 90 ms after a reset during one.

## 2027-01-07, at dec0d2d
A second look at the same code, where the review above didn't go. One more bug, at an edge, and it loses no accepted report. The cases begin as above unless they say otherwise.

**What I tried,** in programs that aren't committed:
- 100,000 controllers whose faults fit the plan, with short runs between dips or restarts, holding periods from 0 ticks, and sectors at or near their smallest. Also up to 219 flushes or dips before a storm.
- 60,000 lifetimes with up to one failed write in each run, failing erases, and the warning at any microsecond, even in a flush, an end, a clear or a dip. No accepted critical count was lost or overstated.
- Updates from four earlier commits, with 20,000 flashes that each one's own code wrote, cut off at any moment. Each gave the same records and account as under that commit.
- Another project that keeps two memories on one chip through its own driver, holds one in a field, and is released.
- Flash that's zeroed or full of random bytes, 65,535 sectors at each priority, and the largest budget. Also 8,189 codes numbered in nine ways: steps of a Fibonacci number slow a startup from 3 ms to 170 ms, and the usual ones don't.
- The demo, the benchmark, and the gaps below.

### Bug
**1. A critical fault that fits the plan is refused on sound flash, 17 times in a row, if the holding period is very short.**
- *Input.* Take the chip and settings of README.md's example, with a critical `hold_ticks` of 1. `open` on a new chip, with no flush. Then 35 times: `tick`, carry out the plan on the full capacitor, cut the power, and `open`. `needs_flush()` is false. Now run 100 cycles, each of which reports critical 1 to 16, ticks, and waits 1,000 µs.
- *Right answer.* Every report is accepted, and each count is 100. The plan has time for all 16, and README.md says that "faults which fit the plan ... aren't refused, on a chip that can't suspend an erase".
- *What it did.* Code 3 was refused with `:no_erased_space` in cycles 2 to 18, and came back with a count of 83.
- *When.* The same happens with a `hold_ticks` of 0, with 35 dips and no ticks in place of the 35 short runs, and after 71 of either. With erases of 45,000 µs, it happens only if those runs have no tick. It didn't happen after any other number below 80, or with a `hold_ticks` of 2, 3 or 1,000. With other sizes, 222 of the 100,000 controllers had a refusal. Nine of those had a `hold_ticks` of 2, with erases of 500 µs, and none had a longer one, or a chip that can suspend.

### For the owner to decide
README.md or NOTES.md allows each of these, or assumes it away, but they could hurt a user.
1. **Lesser records can stop all critical recording after an update.** With 17 infos saved, lowering the info `codes` from 32 to 16 makes `open` fail with `:too_many_records`. No critical fault can then be reported or read, and only the old settings can clear the infos. Just the controllers that have that many records are hit, so a trial of the update may well pass. This sits badly with rule 2.
2. **One wrong read can make every later `open` fail.** With a capacitor of 800 µs, so that each report is written at once, report critical 1 to 15. The write of 16 is whole, but is read back with one wrong bit, so it's refused. Code 17 takes its place. From then on `open` failed with `:too_many_records`, under the same settings. README.md assumes that a slot reads the same each time, but doesn't say that this is the cost.
3. **Two critical faults that recur in every cycle keep all lesser records off the flash.** After 600,000 ticks, 20 warnings with a holding period of 5,000 were all still waiting, and `power_failing` on a full capacitor lost 5. With 16 such faults it lost all 20, and with one, none.
4. **One worn slot can end critical recording.** If it's the first slot of the spare sector (address 4096), `flush` succeeds and `needs_flush()` is false. After one reset, critical reports are refused and `flush` fails. README.md says that of a worn-out sector, but not of a single slot.
5. **With three critical sectors, a worn-out one can make a good one wear 40 times as fast.** In 1,000 drives that each had one report, 200 ticks and a plan, the sectors were erased 14, 13 and 13 times. With sector 1 worn out, sector 2 was erased 525 times, and `needs_flush()` was false at the end.
6. **A fault that has just recurred can be forgotten, with its whole count.** With an `age_limit` of 3, a critical record had a count of 50 and an age of 3. It was reported again, a reset came 900 ticks later, and the next `end_drive` forgot it.
7. **After a reset, or a supply that fails during an erase, a whole run's lesser records can be lost.** With no flush after a reset, 5 warnings waited for 600,000 ticks, and the plan saved none. If the chip can't suspend its erase of 45,000 µs, and the supply fails during one, there's no plan even on a full capacitor. A waiting warning was lost, and the next run needed a flush, as after a reset.
8. **A startup that the power cuts short can use up the last plan's account.** After 35 dips, one report and a finished plan, the next `open` died 20 ms in. The one after it said `:no_plan`, and needed a flush, so no caller ever saw that plan's account.
9. **Nothing says which priorities an `end_drive` reached before the power died.** Cut off after 201 µs, it left a critical record at age 1 and a warning at age 0, and the account was `:no_plan`. Ending that drive again would age the critical one twice.
10. **A decayed first slot brings cleared records back.** Warnings 1 to 3 were saved and cleared, and 9 was saved. With one bit set at 3 * 4096, the startup returned 1 to 3 and not 9, and said that its plan had saved 2 warnings of 0.
11. **A run of worn slots can lose an accepted critical record in a `flush`.** After 34 dips, with slots 103 to 126 worn and one record waiting, a supply that died 10 ms into the flush lost it.
