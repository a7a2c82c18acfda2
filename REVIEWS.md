# Reviews

## 2027-01-06, at c27ad4d (a move can give its time)

One minor bug, and some gaps for the owner. Below, a boiler starts on flue A, Sam is a qualified sweep and Una isn't qualified. Steps are in the order entered, and (-5) means dated 5 days ago.

### Tried

All on the running program, in Europe/Berlin:
- The ticket's six cases, ties, the last day of a certificate, odd times, text, ids and filters, strangers and wrong roles.
- 300 random histories of up to 70 steps, with backdated work and moves, withdrawals, certificates and retirements. A separate model of README.md and NOTES.md agreed at every step.
- Moves racing each other, their own retries and dangers, and 64 writers at once. Three kills during 480 moves with keys lost and repeated none.
- Upgrading the last build's database, with 10,000 flues, 30,000 appliances and 100,000 inspections. Every status was the same, old moves' retries got their first replies, and the old build then refused to start. A withdrawal that suspended 3,000 appliances took 1 s, or up to 4 s among other writes.

### Bug

1. **Minor: a move can be shown with a time that isn't RFC 3339.**
   - Input: an appliance's first move, with `"moved_at": "0000-01-01T00:00:00+01:00"`.
   - Right answer: 400, which a repair with that time gets. README.md says that times are RFC 3339, which has no year before 0.
   - What it did: 201, with `"moved_at": "-000001-12-31T23:00:00.000Z"`. The manager's list of moves shows the same, and a move can't be changed or removed.

### For the owner to decide

Each was seen, and follows from NOTES.md, README.md or an earlier closing note. The first five could leave an unsafe boiler in use.

1. **A suspension can end by a pass of a flue that the boiler had already left.** Danger on A (-10), move to B (-8), Sam passes B (-3), Una passes C (-5), move to C (-6). Una certifies the boiler, and it's `valid`. By the dates on record, no qualified sweep has passed a flue that it was on since the danger. It's also `valid` after: danger on A (-10), repair (-4), Sam passes A (-3), Una passes B (-2), move to B (-5), Una certifies. Should a move take along what the boiler had at `moved_at`? This is NOTES.md's second question.
2. **A danger that's entered late misses a boiler whose move was entered first.** Move to B (-5), danger on A (-10), Una passes B (-2) and certifies: `valid`. The earlier ticket asked for this, but that was before moves had dates.
3. **Striking a sweep off misses a boiler that has moved again.** Danger on A (-10), move to B (-8), Sam passes B (-7), move to C (-6), Sam passes C (-5) and certifies. All his qualifications are withdrawn from a year ago: still `valid`. The earlier ticket asked for this too.
4. **A mistyped year lets an old inspection count.** B was passed 30 days ago. A move to B that's dated 2026-01-04, in place of 2027-01-04, gets 201, though the boiler was only registered today. It's certified on the old pass, and is `valid`. Should there be a limit on how far back a move goes?
5. **A retry of registering a flue says `clear`** after a danger has been found in it.
6. **A boiler is suspended for a danger that was found after it left.** Sam passes B (-3), danger on A (-2), move to B (-4). It's suspended through A, and neither entering Sam's pass again nor clearing A lifts that. He has to visit again, which the ticket set out to avoid.
7. **A suspended boiler's late move needs the pass entered twice.** Danger on A (-10), Sam passes B (-3), move to B (-4). Certifying gets `appliance_suspended`, and it stays suspended until he enters the same pass again. This is NOTES.md's first question.
8. **An `uncertified` boiler gets `already_certified`.** Sam passes A (-1) and certifies, then a move to B (-5) and one back (-4) are entered. That certificate has ended, and certifying on the same pass is refused, though it was made after both moves. Entering the pass again gets around it, but the refusal doesn't say so.
9. **A withdrawal runs out of time on one huge flue.** With 2,000 appliances that brought a suspension to it, and 10,000 passes, it got 503 after 31 s, and the boiler wasn't suspended again. No real flue is near that size.
