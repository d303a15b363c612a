# Reviews

## 2027-01-07, at dc0070b
Two bugs, both at an edge. I found none in dips or `carry_on`. Unless it says otherwise, each case has the chip and settings of tests/controller.tests, and begins with `open` and `flush` on a new chip.

**What I tried,** in tests that aren't committed:
- README.md's example, built as another project.
- 800 lifetimes with frequent dips, half on worn flash, whose capacitor, holding periods and numbers of codes change between startups.
- 2,000 controllers on worn slots, comparing each plan's own account with the next startup's, after dips.
- 1,000 storms of faults that fit the plan, with dips and restarts. None was refused, and ticks saved them all.
- Full tables in sectors of 1 MiB, through dips, ends and a restart.
- A driver that's as slow as README.md allows, other sector sizes on the same flash, and the gaps below.

### Bugs
**1. An accepted critical count is lost, on a full capacitor with one failed write, if `start_erase` is slow.**
- *Input.* There are 17 critical codes, and the driver's `start_erase` takes 200 µs. Report critical 1 to 17, and flush. Report them in that order 72 more times, tick 19 times, which completes a move, and report 1 to 16. Wear out the slot at 4096 + 25 * 32. The warning comes, with 4,000 µs of capacitor, just as a report of 17 begins. When that returns, call `power_failing`, cut the power, and `open`.
- *Right answer.* All 17 have a count of 74, by rule 1 of NOTES.md. README.md allows `start_erase` to take as long as a write, and says that a report takes at most `erase_wait_us` and two writes, or 430 µs.
- *What it did.* The report took 600 µs. Code 16 came back with 73, and the account was `:cut_short` with 14 of 15 saved. That also happens at 180 µs, but not at 170. With no worn slot the counts are right, but the plan still overruns the capacitor: it's `:cut_short`, and a flush is needed.

**2. A much larger `sector_size` can erase every record without warning.**
- *Input.* The chip has 48 sectors. Report critical 1 and warning 1, and flush. Cut the power, `open`, flush, carry out the plan and cut the power. Now `open` with a `sector_size` of 32,768, and a driver that erases eight sectors at a time, as an update might do to allow more than 29 critical codes.
- *Right answer.* It fails with `:other_layout` and changes nothing, as it does for 8,192 and 16,384. NOTES.md says that a startup does so on sectors that were laid out differently, though it also tells the user to erase the flash first.
- *What it did.* It succeeded, said `:first_start` ("the flash had no fault memory in it"), returned no records, and erased the old ones.

### For the owner to decide
README.md or NOTES.md allows each of these, but they could hurt a user.
1. **A worn-out spare sector gives no warning until critical reports are refused.** With sector 1 worn out, `flush` succeeds and `needs_flush()` is false, while ticks erase that sector about 22 times a second. After one reset, critical reports are refused. If the chip can't suspend an erase (`erase_wait_us` 45,000), the plan meanwhile has time for nothing, so 0 of 5 waiting warnings were planned. There, one fault that recurred every 10 ticks was written at each report, and refused after 123. On sound flash, all 30,000 were accepted.
2. **One decayed bit in a sector's first slot loses that priority's records.** With a bit set in the critical sector's, 16 saved records were gone, and the account was `:first_start`, though a saved warning was returned.
3. **A supply that fails for good during `carry_on`'s move loses lesser records.** With no flush or ticks, and 34 dips before the ticket's case 1, the next startup had 16 of the 31. With no earlier dips it had all 31. Dips come in runs when an engine cranks.
4. **Calling `tick` before the reports, and not after, gets critical reports refused.** With 17 faults in each cycle, one too many, refusals began in the 55th cycle, and 1,086 of 17,000 were refused.
5. **Two worn slots in a full plan lose a critical record.** With slots 3 and 4 worn, 15 of 16 came back.
6. **At the most lesser codes that a sector allows, one worn slot rules out that sector.** With 63 warnings and slot 5 of sector 3 worn, the flush after a second round of reports failed, with 62 still waiting.
7. **`open` can take an erase longer than README.md's table says,** if the chip kept its power. Only NOTES.md says so. It took 45 ms after a finished plan that had suspended an erase, and 90 ms after a reset during one.
