# Notes

## Open questions about the spec
None.

## Rules that must always hold
1. A critical record that was accepted is there at the next startup, with its full count, if the capacitor lasts as long as I said it would and at most one write failed in that run, dips included. That holds even in a full plan, if an erase was under way, and with any driver that README.md allows. The exception is a record that's been cleared or forgotten, as in rule 9.
2. Lesser records never delay a critical one or get one refused, at a startup or in `carry_on` either. `flush`, `clear`, `clear_code` and `end_drive` may take longer for them, since I choose when to call those.
3. Whenever the power dies, every record that I get back is whole, and its count is no more than really happened.
4. Whenever the power dies, a record that had reached the flash isn't lost, and its count doesn't go down, unless it's been cleared or forgotten.
5. The next startup tells me truly how far the plan got, with three exceptions for worn flash.
   - If the first note fails and the second isn't saved either, it says `:no_plan`, though records may have been saved.
   - If failed writes leave no time or slot for the second note, or to try the last write at a lesser priority again, it says `:cut_short` though the capacitor lasted. The counts are still right.
   - Once the critical records have no erased space and no sector to move to, `last_shutdown` may be stale, and its counts of lesser records wrong.
6. Repeats don't wear out the flash: a fault that keeps recurring is written once in each holding period, and not once for each report. A few recurring faults beyond the budget cost writes of their own, but don't make the others wear it out.
7. `needs_flush()` is true whenever a new critical code would be refused for lack of erased space. After a `flush` or an `end_drive` that succeeds, there's erased space for a critical report, and an erased sector to move to.
8. Whenever the power dies, no age is more than the drives that I've ended, or begun to end, since that record's last saved report.
9. A record goes only when I clear it, or when its limit or the reserve says so. Once the call has succeeded, no startup brings it back.
10. Lesser records change nothing about the ages of critical ones, or which are forgotten. Clearing a lesser code is my own choice, like a flush, so it may save a critical report that a reset would have lost.
11. A dip that I carry on from loses no accepted report, and counts none twice.
12. Only a startup allocates memory.
13. Changing the number of codes loses no saved record, and never stops critical recording for lesser records' sake.
14. On sound flash that can't suspend an erase, faults that fit the plan aren't refused, whatever the holding period. A record is held past its period rather than that.

## Other rules
- A repeat is the same code at the same priority. A repeat of a critical record is held to the same budget as a new one.
- A critical report that doesn't fit the budget first writes one record, even if it has to wait for an erase, and is refused only if it can't.
- The record that it writes is its own, unless a waiting one hasn't been reported since this fault was last written that way. Then that one gives way. Either way, no record is first saved before one that was first reported earlier.
  - Cost: in rounds of a fixed order, one write in each round for each fault too many. If the order changes or the faults come in bursts, about two.
  - Limit: it goes by the past, so at worst each report is a write. The faults too many wear the flash at their own rate, and are refused if they outrun the erases.
- From a move until the next erase has ended or been given up on, a critical record is added to the backlog only if that would fit during an erase. A larger backlog is left alone until a record is due, a report has to write, or erased space is short. A report that has to write saves the oldest record too, or starts the erase if the backlog already allows that. It has no time for both, nor for either after it has polled an erase.
- A lesser record is written only while no critical one is waiting, except as in the last two rules below, and its sectors are erased only at a first start or when the caller asks. So it can stay in memory for a long time. The plan still saves as many as it has time and erased space for.
- A record keeps the snapshot of its latest report. Its count stops at 2^32 - 1.
- A refused report isn't counted. One that the power cut short may or may not be.
- A full table refuses new codes of its own priority, and a report never evicts a record. A table is full while it has as many records as its codes, or more.
- If a startup finds more records than codes, that run keeps memory and erased space for all of them, even once some have gone.
- A record's age is the number of drives that have ended since its latest report, and stops at 255. Only `end_drive` ends one. An accepted report makes it 0, and it's saved with the count and the snapshot. Flash from before there were ages opens with every age 0.
- `end_drive` does all that a `flush` does. At each priority, most urgent first, it also takes three steps.
  1. It forgets each record whose age is already at or above the limit.
  2. While fewer places are free than the reserve, it forgets the record of greatest age, or on a tie the one first reported earliest, but never one of age 0.
  3. It adds one to the age of each that's left.
- If the power dies, each priority has had all three steps or none. If worn flash prevents them at a priority, it has none, the others go on, and the call fails. It also fails whenever a `flush` would, and then too the drive has ended wherever it could. An end that fails gives no counts.
- An end that forgets nothing costs one write beyond a flush's at each priority that has records, plus the moves that those bring on. That write never makes `needs_flush()` true: with no slot to spare and no sector to move to, the priority doesn't age. A startup takes about as long however many drives have ended.
- The limit and the reserve may change between startups, and act only when a drive ends. A forgotten code that's reported again is a new record.
- `clear_code` forgets one code at one priority, waiting or saved. If it wasn't there, the flash isn't touched. If the call fails, the record is kept, and if the power dies, it's either whole or gone. If it was there, the critical backlog is saved first, as in a `flush`, even for a lesser code.
- Forgetting any record, even one that was never saved, takes a move to another sector. So a priority that has no sector left to move to forgets nothing, and stops ageing once a record is due to go.
- A record's holding period runs from its first unsaved report. A critical one that comes due during an erase or a move to another sector waits until that's over, and stays in the plan meanwhile. It also waits for a move that's about to begin, if writing it would leave too few slots for every code to join the backlog.
- If the budget has time for no record, each critical report is saved before it's accepted. If it hasn't time for the plan's two notes, no plan is begun.
- `:no_plan` covers both a loss of power with no warning and a capacitor that died before the plan's first write.
- The plan writes a note, the critical records, a second note and then the lesser records. The second note is tried again if it fails, in the lesser records' time. So what becomes of those changes nothing for critical records in the next run. The second note has nothing about lesser records in it unless the first failed, and then their counts can decide whether a torn one is whole.
- The plan's first note isn't tried again if it fails, since that would hold up the critical records.
- The budget keeps nothing in reserve for failed writes. A full backlog survives one in the plan, at the cost of the second note, and each further one can lose a record.
- A report doesn't resume the erase that it suspended. So if `tick` comes just before the reports in each cycle, one fault too many starves the erase until reports are refused.
- After the plan, the only call is `carry_on`, for when the warning has gone and the chip kept its power. A startup in its place loses the reports that the plan didn't save.
- `carry_on` can't fail. It keeps every record, the settings and `last_shutdown`, and ends no drive. What the plan didn't save goes on waiting in the same order, and its holding period doesn't start again.
  - It takes back the plan's notes with one write, so a later loss of power with no warning is `:no_plan`. If the plan wrote nothing, there's no such write.
  - If the critical sector is filling, it moves those records as a startup would, and waits for the erase. That saves any that the plan failed to. On sound flash it takes no longer than a startup in its place.
  - Otherwise an erase that the plan suspended stands still until the next tick.
  - It neither writes nor erases a lesser sector. If its write fails in every slot that the backlog can spare, and it can't move, the lesser records have no erased space until a flush, as after a startup.
- A startup that doesn't find the second note erases a critical sector, and copies the critical records, before it returns. A startup neither writes nor erases a lesser sector, unless no priority has a sector in use yet. If the chip kept its power through a reset, the startup first waits out any erase that's under way, even one that the caller began for lesser records.
- A startup changes nothing and fails if it finds sectors that were laid out differently, or more records than the sector size allows codes, or if a reserve is larger than its priority's codes. Only a startup that finds no critical sector in use looks inside every sector for another layout's.
- Worn-out slots and sectors are skipped. If a priority has no sector left to move to, the startup still returns its records, but once it has no erased space nothing more is saved there, and critical reports are refused. A slot that may have been disturbed is never written to make up for it. `flush` then saves all it can, at every priority, and fails with `WornOut`, and the other priorities can still be cleared. A priority whose seal has the largest generation, which no real run reaches, can't move either.
- Ticks and reports give up on the critical spares when three erases for each have failed in a row, or a flush has tried them all. The failures in a startup or a `carry_on` count toward that. They stay given up through a dip, until an erase succeeds in a call that waits for erases: `flush`, `end_drive`, `clear`, `clear_code`, or a `carry_on` that has to move. Meanwhile the backlog may be as large as when no erase is wanted.
- An end also fails if its own move leaves only spares that won't erase. `clear` and `clear_code` try the spares too, but fail only if their own move does.
- Failed writes may use up the slots that were kept for the plan's notes, but outside the plan never the backlog's. If only the backlog's are left, which takes four failed writes, and it's too large to wait for an erase that's needed, then only its own repeats are accepted at that priority, and nothing is written there but the plan, until a startup, `carry_on` or a call that waits for erases moves it.
- The backlog's slots stay kept for it in `flush`, `clear`, `clear_code` and `end_drive` too. So after four failed writes in a sector, those may try a move, and go on to the lesser records, with that backlog still waiting for the plan. If the supply fails during one of their erases, it's lost.
- If `carry_on` leaves the backlog with fewer slots than records, which takes at least two failed writes, they all go on waiting, and every critical report is refused until a move succeeds. A loss of power meanwhile loses those with no slot. The next plan saves the oldest that have slots, and goes on to the lesser records.
