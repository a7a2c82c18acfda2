# Flue inspection certificate desk

An HTTP service on Postgres that certifies chimney flues and their appliances. A dangerous finding suspends everything on that flue, until it has been repaired and a qualified sweep has passed it. NOTES.md has the rules.

## Running it

Postgres 14 or later has to be installed. This builds the server and runs it on a development database, at http://127.0.0.1:8080:

    export ADMIN_TOKEN=$(openssl rand -hex 16)
    stet run

`stet release` builds one for production, which needs `DATABASE_URL` too. Several copies can share a database. Give them all the same `TZ`, such as Europe/Berlin, since that decides which day work was done on. `HOST`, `PORT` and `HOSTS` say where it listens, and which names it answers to.

When you upgrade, stop every copy from before a late danger could suspend an appliance that had left its flue. It has the old rules, and may fail to record an inspection or a move. Such a build won't start on the upgraded database.

In another shell that has the same `ADMIN_TOKEN`, on an empty database:

    ask() { curl -s "127.0.0.1:8080$2" -H "Authorization: Bearer $1" ${3:+--json "$3"}; echo; }
    token() { ask $ADMIN_TOKEN /accounts/$1/token '{}' | cut -d'"' -f4; }

    ask $ADMIN_TOKEN /accounts '{"name": "Meg", "role": "manager"}'; meg=$(token 2)
    ask $ADMIN_TOKEN /accounts '{"name": "Sam", "role": "sweep"}'; sam=$(token 3)
    ask $ADMIN_TOKEN /accounts '{"name": "Rob", "role": "repairer"}'; rob=$(token 4)
    ask $ADMIN_TOKEN /qualifications '{"sweep_id": 3, "first_day": "2027-01-01", "last_day": "2036-12-31"}'
    ask $ADMIN_TOKEN /chimneys '{"address": "1 Mill Lane", "label": "North"}'
    ask $ADMIN_TOKEN /chimneys/1/flues '{"label": "A"}'
    ask $ADMIN_TOKEN /flues/1/appliances '{"label": "Boiler", "owner": "Flat 1", "manager_id": 2}'

    ask $sam /flues/1/inspections '{"finding": "dangerous", "notes": "Cracked liner"}'
    ask $meg '/appliances?suspended=true'      # the boiler, whose flue is awaiting_repair
    ask $rob /flues/1/repairs '{"description": "Relined"}'       # awaiting_reinspection
    ask $sam /flues/1/inspections '{"finding": "passed"}'        # clear
    ask $sam /inspections/3/certificates '{}'                    # for the flue
    ask $sam /inspections/3/certificates '{"appliance_id": 1}'
    ask $meg /appliances/1                     # valid

## Routes

Each takes a bearer token. *Workers* are sweeps, repairers and administrators. *Viewers* are sweeps and administrators, who see everything, and managers, who see their own appliances, with all their moves and certificates. A manager sees a flue's own certificates while they have an appliance on it that isn't retired. A `?` marks an optional field.

| Route | Who | Body or filters |
|-|-|-|
| `POST /accounts` | admin | `name`, `role` (`manager`, `sweep`, `repairer` or `admin`) |
| `POST /accounts/:id/token` | admin | No body, or `{}`. Returns a new token, and ends the last one that it returned for that account |
| `GET /accounts` | admin | |
| `POST /qualifications` | admin | `sweep_id`, `first_day`, `last_day` (both included) |
| `POST /qualifications/:id/withdrawal` | admin | `from`, the first day on which it doesn't count, and `all?` |
| `GET /qualifications` | workers | `sweep_id?` |
| `POST /chimneys` | admin | `address`, `label` |
| `POST /chimneys/:id/flues` | admin | `label` |
| `POST /flues/:id/appliances` | admin | `label`, `owner`, `manager_id` |
| `GET /chimneys`, `/flues/:id` | workers | |
| `GET /flues` | workers | `chimney_id?`, `standing?` |
| `POST /flues/:id/inspections` | sweep | `finding` (`passed`, `defective` or `dangerous`), `notes?`, `inspected_at?` |
| `POST /flues/:id/repairs` | repairer | `description`, `repaired_at?` |
| `GET /flues/:id/inspections`, `/flues/:id/repairs` | workers | |
| `POST /inspections/:id/certificates` | the sweep who made it | `appliance_id?`. Without one, it certifies the flue |
| `GET /appliances`, `/appliances/:id` | viewers | `suspended?` and `retired?` (`true` or `false`), `flue_id?` |
| `POST /appliances/:id/moves` | repairer | `from_flue_id`, `to_flue_id`, `description`, `moved_at?` |
| `GET /appliances/:id/moves` | viewers | Oldest first |
| `POST /appliances/:id/retirement` | admin | No body, or `{}` |
| `POST /appliances/:id/handover` | admin | `manager_id`, `owner?` |
| `GET /certificates`, `/certificates/:id` | viewers | `flue_id?`, `appliance_id?` |

- `ADMIN_TOKEN` always signs in as account 1, even after `POST /accounts/1/token`. To end it, change the setting and restart every copy. That doesn't end any token that was given out with it.
- Each appliance has one flue and one manager, and a flue may serve several managers.
- Any sweep may inspect, find a danger and certify. Only clearing a flue, or lifting a suspension that an appliance carries, takes a qualification. A `defective` finding suspends nothing.
- A flue's `standing` is `clear`, or it's suspended and `awaiting_repair` or `awaiting_reinspection`. The reply to an inspection or a repair has the standing that it left.
- An appliance's or a certificate's `status` is `valid`, `suspended` or `expired`. An appliance may also be `uncertified` or `retired`, and a certificate `ended`. A certificate lasts 365 days, counting the day of its inspection.
- An appliance's `suspension` is null unless it's suspended, and then has `flue_id` and `next` (`repair` or `reinspection`). They're its present flue's if that's suspended. Otherwise they're the flue whose suspension it carries, and `reinspection`, which has to be of its present flue.
- A move gets 409 `wrong_flue` unless the appliance is on `from_flue_id`. It ends the appliance's certificates for good, and a new one gets 409 `before_move` unless its inspection was made after the latest move.
- A move's `moved_at` is the time that `before_move` goes by, so the inspection may have been entered first. It has to be later than the appliance's previous move, or gets 409 `out_of_order`, after any other refusal. Certificates that were issued since `moved_at` end too.
- A suspended appliance takes its suspension along when it's moved, until a qualified sweep passes its present flue after its latest move. Until then, certifying it gets 409 `appliance_suspended`.
- The pass that lifts it also has to be made after the danger, and entered after the move. So entering a move never lifts a suspension. If a suspended appliance's move is entered late, and its new flue's pass is already on record, the sweep enters that pass again with the same `inspected_at`.
- A dangerous finding also suspends each appliance that was moved off that flue at or after the finding's time, wherever it is now, unless it's retired. It carries that suspension as if it had taken it along, and the pass that lifts it has to be entered after the danger too.
- Retiring an appliance ends its certificates too. It's then listed only with `retired=true`, and moving, handing over, certifying or retiring it gets 409 `retired`.
- A retirement or a request for a token with any other body gets 400 and changes nothing, even if the appliance is already retired.
- A retirement or a handover replies with the appliance. Its retry shows that as it is now.
- Times are RFC 3339. Work that's sent with no time counts as done when the desk receives it, so give the time when you enter it late. Otherwise a repair that was done before a danger, and entered after it, counts toward clearing it.
- A past date is taken on trust, however far back it is. So a danger with a mistyped year can let an old repair count toward clearing it. Enter a misdated danger again, with its right date.
- A `dangerous` or `defective` finding that's dated ahead, by any amount, is recorded as if it had given no time. A pass, a repair or a move that's dated ahead gets 400, and so does a time that can't be read.
- To strike a sweep off, send a withdrawal with `"all": true`, which withdraws every qualification that they have on record. Without it, just the named one is withdrawn, which is how a mistaken entry is corrected.
- A sweep who's struck off may still inspect and certify. To shut them out, give their account a new token, and keep it from them.
- The reply to a withdrawal is the named qualification, with `others`. Those are the ids, lowest first, of that sweep's other qualifications that still count on some day on or after the `from` that was sent.
- A list has up to 100 `items`. If it has a `next`, pass that as `after` to get more.
- A write that's sent again with the same `idempotency-key` header is only done once, however much later it comes. So use a new key for each new write. Giving out a token is the exception.
- The retry of an inspection or a repair gets the first reply's status and record, with the flue's `standing` as it is now. A certificate's retry shows it as it is now, or after a day is refused.
- Any other retry gets the first reply. So if it registered a flue or an appliance, moved an appliance or withdrew a qualification, what it shows may be out of date.

## What's proved, and what's only tested

A *fault* is a `defective` or a `dangerous` finding. A *qualified pass* is a pass by a sweep who was qualified on that day.

A proof can't see inside SQL. So finding the rows that a rule is given, and saving its answer, are only tested, apart from the database's own checks below.

**Proved,** for any history of a flue and any qualifications:
- The flue is clear just when a clearance was entered after each dangerous finding. A clearance is a qualified pass that was made after every repair, where some repair was done after every fault. Only work that was entered before the pass counts for this.
- Otherwise, reinspection comes next if a repair was done after the latest fault, and repair comes next if not.
- A dangerous finding that has just been entered always suspends the flue, whatever its date.
- Entering a repair or a fault never clears the flue, and nor does taking days off a qualification.
- If all of a sweep's qualifications are withdrawn from a day, a flue that has had a danger is only clear by a later pass of someone else's, or by one from before that day.
- A suspension that an appliance brought to the flue is lifted just when a qualified pass was entered after the appliance got it, and made after both the move and the danger.

**Proved,** for any qualification:
- The rule that picks a withdrawal's `others` takes it just when it still counts on some day on or after `from`. The list in the reply is only tested.

**Proved,** for any time that can be read:
- An inspection keeps a time that has already come, and is otherwise dated when it's received. No fault is refused for being dated ahead, and every such pass is.
- A repair is never dated later than it's received. That it keeps the time that it gives is only tested.
- A move keeps the `moved_at` that it gives, and is refused if that's ahead, or no later than the appliance's last move.
- A move with no `moved_at` gets the latest of three times: its receipt, the appliance's last move, and the last inspection of either flue.

That work with a good time is accepted is only tested. An inspection, a repair or a move whose local day is before the year 1 gets 400, even if it's a danger.

**Proved,** for any standing of a flue:
- An appliance has a `suspension` just when it isn't retired, and its flue isn't clear or it carries one. Its present flue's comes first.
- The rule for what a move takes along takes a suspension just when the appliance has one as the move is entered, or had one when it left. It then stays suspended, on any flue. Working out how it stood when it left is only tested.
- A pass then has to follow its old flue's latest danger, if that flue is suspended. It also has to follow any danger that its last move took along, if it carries a suspension or did when it left.
- The rule for issuing allows a certificate just when the inspection passed and is the latest, the flue is clear, and the 365 days haven't run out. No route issues one unless it has found all of that, of the caller's own inspection.
- Nor does any route certify an appliance unless it has found that it isn't retired, carries no suspension, and was last moved before the inspection, if at all. That a certificate is issued when all this holds is only tested.

**Proved,** for any caller who has signed in:
- They're let in as a sweep, a repairer, a worker or a viewer just when they have such a role, and a manager is held to their own account. Finding a token's account, letting in an administrator, and which role each route asks for are only tested.

**Proved,** for any rows that the database returns to a `GET` of appliances or certificates:
- The reply has every one that was found, and calls it `retired` or `ended` just when its row says so. It calls any other `suspended` just when its flue is, or the appliance carries a suspension.
- Each appliance comes with its flue and its `suspension`.
- A list of appliances leads on to its next page. For certificates, that's only tested.

**Checked on every call:** a manager is sent only their own appliances, and no certificate of anyone else's appliance. A row that isn't theirs gets a 500. It's proved that the four routes that list or show appliances and certificates make this check, and the compiler keeps other routes from using their statements for a manager.

**Checked by the database at every commit:**
- Each flue's stored standing is the one that its own history and the qualifications give it. That's the proved rule again, in SQL. That the two agree is tested, on every history of up to four entries over three days, and on generated ones.
- An appliance that isn't retired carries a suspension just when its latest move took one along, or a danger has reached it since, and no pass has lifted that. That's a proved rule again too. It takes on trust which danger and which inspections the move says came before it, and which danger reached it last.
- A new danger leaves suspended every appliance that was moved off its flue at or after its time, unless that's retired.
- An appliance leaves a flue with no suspension only if, by the time of the move, a qualified sweep had passed the flue since any danger was found there, and since the appliance brought any suspension to it.
- A new certificate rests on the latest inspection of a clear flue, which passed. It lasts 365 days, and it's never changed afterward. Any appliance that it names is on that flue, isn't retired, carries no suspension, and hasn't been moved since the inspection.
- An inspection is in a sweep's name, and a repair or a move in a repairer's. None is changed or removed.
- An appliance's flue changes only by a move from the flue that it's on, which takes along any suspension. No new move is dated before the appliance's last. A retired appliance never changes.

**Only tested:**
- That all of a manager's suspended appliances are found, each with the right flue.
- That an inspection, a repair or a move is saved with the time that its rule gave it, and the first two with that time's local day. The other rules and the database take those on trust.
- Whether a reply says `valid`, `expired` or `uncertified`, the lists' filters, which flues' own certificates a manager sees, and tokens. Generated work, qualifications, certificates, moves, retirements and handovers are compared with a plain model, for two managers in three time zones.
- Which certificates have ended, whose moves a manager sees, handovers, and the order of refusals.
- That no reply to a manager changes when a neighbor's appliance is added, certified, moved, or suspended through another flue. But ids are given out in order, so gaps in them show how many other records there are.
- That a withdrawal with `all` reaches each of that sweep's qualifications, and nobody else's. The model checks it too.
- That the retry of an inspection or a repair is told the standing as it is now. Every generated history ends with a retry of all its work.
- That a danger reaches no appliance that had already left, and which flue is named if an appliance carries two suspensions. The model checks both.
- That a write refuses a body with a field that it doesn't take, and that a move takes just the times that a repair does.
- That a database from before moves, from before they could give their time, or from before late paperwork could suspend an appliance, opens with every status as it was.
- That a manager's whole list takes about as long as an administrator's, or less. test/long_lists.py counts the rows that are read, and slow/ten_years.py, which the gate doesn't run, times 800,000 certificates. One page can still take a second or two, if a large manager has few certificates among very many.
- Races, retries and crashes, and that a withdrawal which reaches 2,000 flues, of one qualification or of all, gets through while sweeps are working. The scripts in test/ run two copies at once, a register of 20,000 flues, and 4,000 carried suspensions.
