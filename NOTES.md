# Notes

## Open questions about the spec
None.

## Rules that must always hold
1. A critical record that was accepted is there at the next startup, with its full count, if the capacitor lasts as long as I said it would and at most one write failed in that run, dips included. That holds even in a full plan, if an erase was under way, and with any driver that README.md allows. The exception is a record that's been cleared or forgotten, as in rule 4.
2. Lesser records never delay a critical one or get one refused, at a startup, in `carry_on` or after their codes have changed. Nor do they change the critical ones' ages, or which are forgotten. `flush`, `clear`, `clear_code` and `end_drive` may take longer for them, since I choose when to call those. So clearing a lesser code, like a flush, may save a critical report that a reset would have lost.
3. Whenever the power dies, every record that I get back is whole. Its count is no more than really happened, and its age is no more than the drives that I've ended, or begun to end, since its last saved report.
4. A record goes only when I clear it, or when its limit or the reserve says so, and once that call has succeeded, no startup brings it back. Otherwise one that had reached the flash isn't lost, and its count doesn't go down, whenever the power dies and however the number of codes changes.
5. The next startup tells me truly how far the plan got, with three exceptions for worn flash.
   - If the first note fails and the second isn't saved either, it says `:no_plan`, though records may have been saved.
   - If failed writes leave no time or slot for the second note, or to try the last write at a lesser priority again, it says `:cut_short` though the capacitor lasted. The counts are still right.
   - Once the critical records have no erased space and no sector to move to, `last_shutdown` may be stale, and its counts of lesser records wrong.
6. Repeats don't wear out the flash: a fault that keeps recurring is written once in each holding period, and not once for each report. A few recurring faults beyond the budget cost writes of their own, but don't make the others wear it out.
7. `needs_flush()` is true whenever a new critical code would be refused for lack of erased space. After a `flush` or an `end_drive` that succeeds, there's erased space for a critical report, and an erased sector to move to.
8. A dip that I carry on from loses no accepted report, and counts none twice.
9. Only a startup allocates memory.
10. On sound flash that can't suspend an erase, faults that fit the plan aren't refused, whatever the holding period. A record is held past its period rather than that.

## Other rules
**Reports and ticks**
- A report that the power cut short may or may not be counted.
- A repeat of a critical record that isn't waiting is held to the same budget as a new code. If the budget has time for no record, each critical report is saved before it's accepted.
- A critical report that has to write saves its own record, unless a waiting one hasn't been reported since this fault was last written that way. Then that one gives way, which usually costs one write more. Of several, it's the last to begin waiting if that's among them, and otherwise one that has sat through the most such writes. Either way, no record is first saved before one that was first reported earlier.
- Faults too many that come in bursts cost two writes each in a round, plus two in all.
- An erase doesn't begin until the backlog is small enough to wait for it, which costs about two writes for each record that has to leave. From a move until the next erase has ended or been given up on, a critical record may begin to wait only if that would fit during an erase. A larger backlog is left alone until a record is due, a report has to write, or erased space is short.
- While that erase has yet to start, a report that has to write also saves the record that has waited longest, or starts the erase if the backlog already allows that. It has no time for both, nor for either after it has polled an erase.
- A holding period runs from a record's first unsaved report, and a dip doesn't start it again. A critical record that comes due during an erase or a move waits until that's over. It also waits for a move that's about to begin, if writing it would leave too few slots for every code to be waiting.

**The plan and dips**
- If the budget hasn't time for the two notes, no plan is begun. The plan starts and resumes no erase, and one that it suspended stands still until the next tick, unless `carry_on` has to move.
- The first note isn't tried again if it fails, since that would hold up the critical records. A critical record is, at the cost of all that comes after it, and then the second note is, in the lesser records' time.
- The second note has nothing about lesser records in it unless the first failed, and then their counts can decide whether a torn one is whole.
- `carry_on` keeps the settings, `last_shutdown` and the order of the waiting records, and ends no drive. If the plan wrote anything, it takes back the notes with one write, so a later loss of power with no warning is `:no_plan`. So a dip uses three critical slots besides its records'.
- If `carry_on` has to move, that saves any critical records that the plan failed to. On sound flash it takes no longer than a startup in its place.

**Startups**
- A startup writes or erases a lesser sector only if no priority has a sector in use. Only a first start looks inside every sector for another layout's.
- If a startup finds more records than codes, that run keeps memory and erased space for all of them, even once some have gone. A reserve of 0 still forgets none of them, and a larger one forgets until its places are free.

**Clearing and ageing**
- If the power dies in `clear` or `clear_code`, what it names is either all kept or all gone. `clear_code` says whether the code was there, and if it wasn't, the flash isn't touched. A code that's reported again after it has gone is a new record.
- Forgetting any of a priority's records, even one that was never saved, takes a move. So a priority that has no sector to move to forgets nothing, and stops ageing once a record is due to go.
- An end that forgets nothing costs one write beyond a flush's at each priority that has records, plus the moves that those bring on. That write never makes `needs_flush()` true: with no slot to spare and no sector to move to, the priority doesn't age.
- An end fails if a `flush` would, if a priority is left as it was, or if its own move leaves only critical spares that won't erase.

**Worn flash**
- Worn-out slots and sectors are skipped, and a slot that may have been disturbed is never written to make up for them. A priority with no sector to move to still has its records returned, but once it has no erased space, nothing more is saved there. That includes one whose sector has the largest generation, which no real run reaches. Other priorities can still be flushed and cleared.
- Giving up on the critical spares takes failed erases in a row, including those of a startup, a report or a `carry_on`, or else a flush that has tried them all. Reports and ticks then start no erase, and the backlog may be as large as when none is wanted. That lasts through a dip, until the next startup or until an erase succeeds in `flush`, `end_drive`, `clear`, `clear_code`, or a `carry_on` that has to move.
- Failed writes may use up the slots that were kept for the plan's notes, but outside the plan never the backlog's. If only the backlog's are left, which takes four failed writes, and it's too large to wait for an erase that's needed, then only its own repeats are accepted at that priority. Nothing is written there but the plan, until a startup, `carry_on` or a call that waits for erases moves it.
- In that state, `flush`, `clear`, `clear_code` and `end_drive` may try a move, and go on to the lesser records, with the backlog still waiting for the plan. If the supply fails during one of their erases, it's lost.
- If `carry_on`'s write fails in every slot that the backlog can spare, and it can't move, the lesser records have no erased space until a flush.
- If `carry_on` leaves the backlog with fewer slots than records, which takes at least two failed writes, they all go on waiting, and every critical report is refused until a move succeeds. A loss of power meanwhile loses those with no slot. The next plan saves those that have waited longest, as far as its slots go, and goes on to the lesser records.
