# Notes

## Open questions about the spec

None.

## Rules that must always hold

1. Once a dangerous finding is recorded, every appliance on that flue is suspended, whoever owns or manages it.
2. What's recorded about one flue never changes the standing of another, even in the same chimney.
3. A suspended flue is cleared only by a passing reinspection that was made after a recorded repair, by a sweep who was qualified on that day.
4. Work that was done before the latest dangerous finding never counts toward clearing it, whenever it's entered.
5. No certificate is issued, or shown as valid, while its flue is suspended.
6. Only sweeps inspect and certify, only repairers log repairs, and only an administrator says who is qualified. Nobody can change or remove an inspection or a repair.
7. A manager sees all of their own suspended appliances, with the flue and what comes next, and nobody else's appliances.
8. No dangerous finding is turned away for being dated ahead, and no work is on record as done in the future.
9. No reply to an inspection or a repair, first or retried, calls a suspended flue `clear`.
10. Once all of a sweep's qualifications are withdrawn from a day, no pass of theirs on that day or later clears a flue, unless a new qualification covers it.

## Other rules

- Any sweep may inspect, find a danger and certify. Only clearing a flue takes a qualification.
- A `defective` finding suspends nothing and leaves certificates as they are, but no new one can rest on it or on an earlier inspection.
- A defect at reinspection calls for another repair.
- Work may be entered late, and its own time decides the order. But a reinspection can only clear what was on record when it was entered. So a dangerous finding that's entered late still suspends the flue, and entering a repair never clears one.
- A defect that's entered late doesn't undo a clearance, even if it was found between the repair and the pass.
- Work needn't give its time. So a repair that was done before a danger, and entered afterward with no time, counts toward clearing it.
- If there were several repairs, the reinspection has to follow all that are on record. Work at the very same moment doesn't count as later.
- Work that doesn't count toward clearance is still recorded.
- A qualification that's entered late counts for the days that it covers, and so may clear a flue that its sweep had already passed.
- A withdrawal from a past day suspends again each flue whose clearance rested on the days that it takes away, until a qualified sweep passes it. If a defect has been found since the repair, it needs another repair first.
- A withdrawal can be moved earlier but not later. To undo one, record a new qualification.
- Withdrawing all of a sweep's qualifications withdraws each as if it had been named, even one that has run out or has yet to begin. One that's recorded afterward counts as usual.
- Every appliance on a suspended flue is suspended, even if it has no certificate or was connected afterward.
- When a flue is cleared, its certificates resume until their original last day. Clearing it issues no new ones.
- A flue or an appliance is certified at most once on each inspection.
- An appliance may be certified on an inspection from before it was registered.
- Each appliance has one flue and one manager, and a flue may serve several managers. Neither can be changed once it's registered.
- A chimney's label is unique at its address, and a flue's in its chimney, by exact spelling.
- Names and labels have up to 200 characters, and notes and descriptions up to 10,000.
- `ADMIN_TOKEN` outlasts a new token for account 1.
