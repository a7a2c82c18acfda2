# Reviews

## 2027-01-07, at 7284ec2 (the same code, where the review below didn't look)

One minor bug, which is slowness, and four more gaps for the owner. No status was wrong and nothing was lost. The code hasn't changed, so the bug and the gaps below this review still stand.

### Tried

All on the running program:
- A database that fails. About 1,000 connections were cut, 433 of them just after a commit, while callers retried every kind of write. Each record was saved exactly once. With the database down or stalled, callers got 503, and the desk recovered by itself.
- Dumping the database and restoring it. Every appliance read the same, and tokens and keys still worked.
- Ten years of records: 20,000 flues, 60,000 appliances, 800,000 certificates, 200 managers and 20 sweeps. Striking a sweep off took under 4 s, with 20 callers writing through a second copy, and no write failed.
- Races, mostly across two copies, 210 times each: a pass against a withdrawal or a late qualification, a move against a withdrawal, a certificate against a retirement and a handover, and two new tokens for one account.
- Midnight passing while it ran, on the last day of a certificate and of a qualification. Local days in nine time zones, a misspelled `TZ`, a leap second, and times less than a microsecond apart.
- Odd dates for qualifications, repeated and unknown fields, another caller's or list's `after`, and a key that's used again with another body, route, account or token.

### Bug

1. **Minor: a large manager takes minutes to list their certificates.**
   - Input: the ten years above, in which each flue and appliance is certified yearly. A manager who has 20,000 of the appliances reads `GET /certificates` to its end, following `next`. test/large.py gives one manager 60,000.
   - Right answer: their 266,640 certificates in about 10 s. An administrator reads all 800,000 from the same route in 30 s, at 4 ms a page.
   - What it did: took 327 s, with nothing else running and the database freshly analyzed. The list was in order and had the right count. With 2,000 appliances it took 19 s for 26,777 certificates, and with 200 it took 1.4 s. `GET /appliances`, and filtering by flue or appliance, stayed fast.

### For the owner to decide

Each was seen, and could leave an unsafe boiler in use. None is against README.md or NOTES.md.

1. **A mistyped year in a danger lets an old repair clear it.** A flue was repaired in June 2026. A danger that's found on 2027-01-06 is entered as 2026-01-06. The manager is told that reinspection comes next, and a qualified pass clears the flue with no new repair. Even entering last June's pass again makes the boiler `valid`. Should there be a limit on how far back a danger goes, or a warning when it's older than the flue's last repair?
2. **A sweep who's struck off can still certify.** After all his qualifications are withdrawn, he passes a flue that was just found `defective` and hasn't been repaired, and certifies its boiler: `valid` for a year. NOTES.md lets any sweep certify. The only way to stop him is to give his account a new token and keep it from him, which README.md doesn't suggest.
3. **A copy with the wrong `TZ` starts, and can clear a flue that the others wouldn't.** A sweep is struck off from 2027-01-05. His pass at 00:30 that day, Berlin time, leaves the flue suspended on a copy in Europe/Berlin, and clears it on one in UTC. README.md asks for the same `TZ`, but nothing checks it, and an inspection's day can't be corrected.
4. **A retirement ignores its body, and can't be undone.** One with `{"retired_at": "2027-03-01T00:00:00Z"}` gets 200 and retires the appliance today. So does a handover's body that's sent to that path by mistake. Both retired a suspended boiler, which takes it off its manager's list for good. A handover with an unknown field gets 400. Should a retirement?

## 2027-01-06, at c27ad4d (a move can give its time)

One minor bug, and some gaps for the owner. Below, a boiler starts on flue A, Sam is a qualified sweep and Una isn't qualified. Steps are in the order entered, and (-5) means dated 5 days ago.

### Tried

All on the running program, in Europe/Berlin:
- The ticket's six cases, ties, the last day of a certificate, odd times, text, ids and filters, strangers and wrong roles.
- 300 random histories of up to 70 steps, with backdated work and moves, withdrawals, certificates and retirements. A separate model of README.md and NOTES.md agreed at every step.
- Moves racing each other, their own retries and dangers, and 64 writers at once. Three kills during 480 moves with keys lost and repeated none.
- Upgrading the last build's database, with 10,000 flues, 30,000 appliances and 100,000 inspections. Every status was the same, old moves' retries got their first replies, and the old build then refused to start. A withdrawal that suspended 3,000 appliances took 1 s, or up to 4 s among other writes.

### Bug

1. **Minor: a move can be shown with a time that isn't RFC 3339.**
   - Input: an appliance's first move, with `"moved_at": "0000-01-01T00:00:00+01:00"`.
   - Right answer: 400, which a repair with that time gets. README.md says that times are RFC 3339, which has no year before 0.
   - What it did: 201, with `"moved_at": "-000001-12-31T23:00:00.000Z"`. The manager's list of moves shows the same, and a move can't be changed or removed.

### For the owner to decide

Each was seen, and follows from NOTES.md, README.md or an earlier closing note. The first five could leave an unsafe boiler in use.

1. **A suspension can end by a pass of a flue that the boiler had already left.** Danger on A (-10), move to B (-8), Sam passes B (-3), Una passes C (-5), move to C (-6). Una certifies the boiler, and it's `valid`. By the dates on record, no qualified sweep has passed a flue that it was on since the danger. It's also `valid` after: danger on A (-10), repair (-4), Sam passes A (-3), Una passes B (-2), move to B (-5), Una certifies. Should a move take along what the boiler had at `moved_at`? This is NOTES.md's second question.
2. **A danger that's entered late misses a boiler whose move was entered first.** Move to B (-5), danger on A (-10), Una passes B (-2) and certifies: `valid`. The earlier ticket asked for this, but that was before moves had dates.
3. **Striking a sweep off misses a boiler that has moved again.** Danger on A (-10), move to B (-8), Sam passes B (-7), move to C (-6), Sam passes C (-5) and certifies. All his qualifications are withdrawn from a year ago: still `valid`. The earlier ticket asked for this too.
4. **A mistyped year lets an old inspection count.** B was passed 30 days ago. A move to B that's dated 2026-01-04, in place of 2027-01-04, gets 201, though the boiler was only registered today. It's certified on the old pass, and is `valid`. Should there be a limit on how far back a move goes?
5. **A retry of registering a flue says `clear`** after a danger has been found in it.
6. **A boiler is suspended for a danger that was found after it left.** Sam passes B (-3), danger on A (-2), move to B (-4). It's suspended through A, and neither entering Sam's pass again nor clearing A lifts that. He has to visit again, which the ticket set out to avoid.
7. **A suspended boiler's late move needs the pass entered twice.** Danger on A (-10), Sam passes B (-3), move to B (-4). Certifying gets `appliance_suspended`, and it stays suspended until he enters the same pass again. This is NOTES.md's first question.
8. **An `uncertified` boiler gets `already_certified`.** Sam passes A (-1) and certifies, then a move to B (-5) and one back (-4) are entered. That certificate has ended, and certifying on the same pass is refused, though it was made after both moves. Entering the pass again gets around it, but the refusal doesn't say so.
9. **A withdrawal runs out of time on one huge flue.** With 2,000 appliances that brought a suspension to it, and 10,000 passes, it got 503 after 31 s, and the boiler wasn't suspended again. No real flue is near that size.
