# Notes

## Open questions about the spec
- **How far does "lesser records never delay critical ones" go?** It's taken literally. A lesser record is written only while no critical one is waiting, and its sectors are erased only at startup or when the caller asks. The price is that lesser records can stay in memory for a long time: while critical faults keep repeating, or once their erased space has run down to what the plan needs. The plan still saves as many as it has time for.
- **Should a critical record that doesn't fit the budget be refused at once?** Losing it seemed worse than waiting. So the call first writes a record to make room, even if it has to wait for an erase, and refuses only if it can't.
- **What is a repeat?** The same code at the same priority. A repeat of a critical record is held to the same budget as a new one, so that its count is exact after a full emergency save.

## Rules that must always hold
1. A critical record that was accepted is there at the next startup, with its full count, if the capacitor lasts as long as I said it would. That holds even if an erase was under way.
2. Lesser records never delay a critical one, and never get one refused.
3. Whenever the power dies, every record that I get back is whole, and its count is no more than really happened.
4. Whenever the power dies, a record that had reached the flash isn't lost, and its count doesn't go down.
5. The next startup tells me truly how far the plan got.
6. Repeats don't wear out the flash: a fault that keeps recurring is written once in each holding period, and not once for each report.

## Other rules
- A record keeps the snapshot of its latest report. Its count stops at 2^32 - 1.
- A refused report isn't counted. One that the power cut short may or may not be.
- A full table refuses new codes of its own priority, and never evicts a record.
- A record's holding period runs from its first unsaved report. A critical one that comes due during an erase or a move to another sector waits until that's over, and stays in the plan meanwhile.
- If the budget has time for no record, each critical report is saved before it's accepted. If it hasn't time for the plan's two notes, no plan is begun.
- `:no_plan` covers both a loss of power with no warning and a capacitor that died before the plan's first write.
- A startup after anything but a finished plan erases a sector for each priority, and copies all the records, before it returns.
- A startup changes nothing and fails if it finds sectors that were laid out differently, or more codes than are allotted. Changing the layout takes erasing the flash first.
- Worn-out slots and sectors are skipped. If a priority has no sector left to move to, the startup still returns its records, but once it has no erased space nothing more is saved there, and critical reports are refused. If that's the critical priority, `last_shutdown` may be out of date.
- If failed writes use up the critical records' last unclaimed slot while the backlog is too large to wait for an erase, new ones are refused until the next startup. The backlog keeps its slots.
