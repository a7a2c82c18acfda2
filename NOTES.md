# Notes

## Open questions about the spec

None.

## Rules that must always hold

1. Once a dangerous finding is recorded, every appliance on that flue that isn't retired is suspended, whoever owns or manages it.
2. What's recorded about one flue never changes the standing of another, even in the same chimney.
3. A suspended flue is cleared only by a passing reinspection that was made after a recorded repair, by a sweep who was qualified on that day.
4. Work that was done before the latest dangerous finding never counts toward clearing it, whenever it's entered.
5. No certificate is issued, or shown as valid, while its flue or its appliance is suspended.
6. Only sweeps inspect and certify, only repairers log repairs and move appliances, and only an administrator says who is qualified, or retires or hands over an appliance. Nobody can change or remove an inspection, a repair or a move.
7. A manager sees all of their own suspended appliances, with the flue and what comes next, and nobody else's appliances.
8. No dangerous finding is turned away for being dated ahead, and no work is on record as done in the future.
9. No reply to an inspection or a repair, first or retried, calls a suspended flue `clear`.
10. Once all of a sweep's qualifications are withdrawn from a day, no pass of theirs on that day or later clears a flue, unless a new qualification covers it.
11. No move or handover ends an appliance's suspension, or hides it from its present manager.
12. A suspension that an appliance carries is lifted only by a pass of its present flue, made after its latest move, by a sweep who was qualified on that day.
13. A moved appliance is `valid` only on an inspection of its present flue, made after its latest move.
14. A move or a retirement ends the appliance's certificates, and an ended certificate is never valid again.
15. A retired appliance stays retired, on the same flue and with the same manager, and is never suspended.
16. No move is on record as made in the future, or before the appliance's previous move.
17. A dangerous finding suspends every appliance that was on its flue when it was found and isn't retired, even one whose move was entered first.
18. While an appliance is off a flue, no pass made there frees it from a suspension that it left with.
19. A retirement that's sent with any field retires nothing.

## Other rules

- Any sweep may inspect, find a danger and certify. Only clearing a flue, or lifting a suspension that an appliance carries, takes a qualification.
- A `defective` finding suspends nothing and leaves certificates as they are, but no new one can rest on it or on an earlier inspection.
- A defect at reinspection calls for another repair.
- Work may be entered late, and its own time decides the order. But a reinspection can only clear what was on record when it was entered. So a dangerous finding that's entered late still suspends the flue, and entering a repair never clears one.
- A defect that's entered late doesn't undo a clearance, even if it was found between the repair and the pass.
- Work needn't give its time. So a repair that was done before a danger, and entered afterward with no time, counts toward clearing it.
- If there were several repairs, the reinspection has to follow all that are on record. Work at the very same moment doesn't count as later.
- Work that doesn't count toward clearance is still recorded.
- A qualification that's entered late counts for the days that it covers, and so may clear a flue that its sweep had already passed.
- A withdrawal from a past day suspends again each flue whose clearance rested on the days that it takes away, until a qualified sweep passes it. If a defect has been found since the repair, it needs another repair first.
- A withdrawal can be moved earlier but not later. To undo one, record a new qualification.
- Withdrawing all of a sweep's qualifications withdraws each as if it had been named, even one that has run out or has yet to begin. One that's recorded afterward counts as usual.
- Every appliance on a suspended flue is suspended unless it's retired, even if it has no certificate, or was connected or moved there afterward.
- When a flue is cleared, its certificates that haven't ended resume until their original last day. Clearing it issues no new ones.
- A flue or an appliance is certified at most once on each inspection, even if backdated moves away and back have ended that certificate.
- An appliance may be certified on an inspection from before it was registered.
- Each appliance has one flue and one manager, and a flue may serve several managers.
- A move with no `moved_at` is dated when it's received. If a later inspection of either flue, or a later move of that appliance, got on record while it waited, it takes that time instead. So nothing that was on record before such a move counts as made after it. A `moved_at` that's given is kept exactly, or refused.
- A move may be dated before the appliance was registered, or before the danger that suspended it.
- Whether a move takes a suspension along is settled by what's on record when the move is entered. A qualification or a withdrawal that's entered afterward doesn't change that, whatever its date.
- By rules 4 and 11, a pass only lifts that suspension if it was entered after the move, and made after the latest dangerous finding behind the suspension. That covers each suspended flue that the appliance has left since it was last free of one, as they stood when its moves were entered. By rule 18, a pass of a flue that it had already left doesn't count as freeing it, even if the move takes another suspension along.
- A late danger reaches an appliance that left its flue at or after its time, even one that only came to that flue later, or is back on it.
- Its suspension is added to any that the appliance already carries, and each has to be lifted. `suspension` names the last that was entered, of those that haven't been.
- Until an appliance moves again, a late qualification can lift a suspension that it carries, and a withdrawal can bring that back.
- A defect in its new flue doesn't call for another repair before a pass can lift such a suspension.
- A move or a handover with a bad field gets 400 even if the appliance is retired or on another flue, and `retired` comes before `wrong_flue`. An unknown `from_flue_id` is `wrong_flue`.
- A chimney's label is unique at its address, and a flue's in its chimney, by exact spelling.
- Names and labels have up to 200 characters, and notes and descriptions up to 10,000.
- `ADMIN_TOKEN` outlasts a new token for account 1.
