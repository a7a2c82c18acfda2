# Notes

## Rules that must always hold

1. A dangerous finding suspends every appliance that's on its flue, or was on it when the danger was found, whoever owns or manages it, and even if its move was entered first. Only a retired appliance is left out.
2. What's recorded about one flue never changes the standing of another, even in the same chimney.
3. A suspended flue is cleared only by a passing reinspection that was made after a recorded repair, by a sweep who was qualified on that day. Once all of a sweep's qualifications are withdrawn from a day, they aren't qualified on that day or later, unless a new qualification covers it.
4. Work that was done before the latest dangerous finding never counts toward clearing it, whenever it's entered.
5. No move or handover ends an appliance's suspension. One that it carries is lifted only by a pass of its present flue, made after its latest move, by a sweep who was qualified on that day. No pass that's made of a flue while the appliance is off it frees the appliance.
6. No certificate is issued, or shown as valid, while its flue or its appliance is suspended.
7. A move or a retirement ends the appliance's certificates for good. A moved appliance is `valid` only on an inspection of its present flue, made after its latest move.
8. A retired appliance stays retired, on the same flue and with the same manager, and is never suspended. A retirement that's sent with any field retires nothing.
9. Only sweeps inspect and certify, only repairers log repairs and move appliances, and only an administrator says who is qualified, or retires or hands over an appliance. Nobody can change or remove an inspection, a repair or a move.
10. A manager sees all of their own suspended appliances, with the flue and what comes next, even after a move or a handover, and nobody else's appliances.
11. No dangerous finding is turned away for being dated ahead. No inspection, repair or move is on record as done in the future, and no move as made before the appliance's previous one.
12. No reply to an inspection or a repair, first or retried, calls a suspended flue `clear`.

## Other rules

### Clearing a flue

- Work's own time decides its order, and work at the very same moment doesn't count as later.
- A reinspection can only clear what was on record when it was entered. So a danger that's entered late still suspends the flue, and entering a repair never clears one.
- If there were several repairs, the reinspection has to follow all that are on record.
- A defect at reinspection calls for another repair. But one that's entered after a clearance doesn't undo it, even if it was found between the repair and the pass.
- Work that doesn't count toward clearance is still recorded.

### Qualifications

- A qualification that's entered late counts for the days that it covers, and so may clear a flue that its sweep had already passed.
- A withdrawal from a past day suspends again each flue whose clearance rested on the days that it takes away, until a qualified sweep passes it. If a defect has been found since the repair, it needs another repair first.
- A withdrawal can be moved earlier but not later. To undo one, record a new qualification.
- Withdrawing all of a sweep's qualifications withdraws each as if it had been named, even one that has run out or has yet to begin.

### Certificates

- A `defective` finding leaves certificates as they are, but no new one can rest on it or on an earlier inspection.
- When a flue is cleared, its certificates that haven't ended resume until their original last day. Clearing it issues no new ones.
- A flue or an appliance is certified at most once on each inspection, even if backdated moves away and back have ended that certificate.
- An appliance may be certified on an inspection from before it was registered.

### Moves

- A move with no `moved_at` is dated when it's received. If a later inspection of either flue, or a later move of that appliance, got on record while it waited, it takes that time instead.
- A move may be dated before the appliance was registered, or before the danger that suspended it.
- A move or a handover with a bad field gets 400 even if the appliance is retired or on another flue. A move's other refusals come in the order `retired`, `wrong_flue`, `out_of_order`. An unknown `from_flue_id` is `wrong_flue`.

### Carried suspensions

- A move takes along the suspension that the appliance has when the move is entered. If it has none, the move takes along any that it would have if the old flue's work that's dated after `moved_at` were left out, including one that it had brought to the old flue.
- What a move takes along is settled when it's entered. A qualification or a withdrawal that's entered afterward doesn't change that, whatever its date.
- The danger that a lifting pass has to follow is the latest behind the suspension. That covers each suspended flue that the appliance has left since it was last free, as they stood when its moves were entered. A pass of a flue that it had already left doesn't count as freeing it, even if the move takes another suspension along.
- A late danger reaches an appliance that left its flue at or after its time, even one that only came to that flue later, or is back on it.
- A late danger's suspension is added to any that the appliance already carries, and each has to be lifted. `suspension` names the last that was entered, of those that haven't been.
- Until an appliance moves again, a late qualification can lift a suspension that it carries, and a withdrawal can bring that back.
- A defect in its new flue doesn't call for a repair before a pass can lift such a suspension.

### The register

- Every appliance on a suspended flue is suspended unless it's retired, even if it has no certificate, or was connected or moved there afterward.
- A chimney's label is unique at its address, and a flue's in its chimney, by exact spelling.
- Names and labels have up to 200 characters, and notes and descriptions up to 10,000.
