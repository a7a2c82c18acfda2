# Flue inspection certificate desk

In an apartment building, one chimney can hold several flues, which carry fumes from stoves and boilers. This HTTP service on Postgres records which of those are fit to use. Sweeps inspect and certify them. A dangerous finding suspends every appliance on that flue, until a repairer has mended it and a qualified sweep has passed it. Building managers can ask which of their appliances are suspended, and what has to happen next.

## Running it

Postgres 14 or later has to be installed. This builds the server and runs it on a development database, at http://127.0.0.1:8080:

    export ADMIN_TOKEN=$(openssl rand -hex 16)
    stet run

Run the rest in another shell that has the same `ADMIN_TOKEN`, while the database is still empty. First the administrator adds three people, qualifies the sweep, and registers a boiler on a flue. Each `ask` prints the new record.

    ask() { curl -s "127.0.0.1:8080$2" -H "Authorization: Bearer $1" ${3:+--json "$3"}; echo; }
    token() { ask $ADMIN_TOKEN /accounts/$1/token '{}' | cut -d'"' -f4; }

    ask $ADMIN_TOKEN /accounts '{"name": "Meg", "role": "manager"}'; meg=$(token 2)
    ask $ADMIN_TOKEN /accounts '{"name": "Sam", "role": "sweep"}'; sam=$(token 3)
    ask $ADMIN_TOKEN /accounts '{"name": "Rob", "role": "repairer"}'; rob=$(token 4)
    ask $ADMIN_TOKEN /qualifications '{"sweep_id": 3, "first_day": "2027-01-01", "last_day": "2036-12-31"}'
    ask $ADMIN_TOKEN /chimneys '{"address": "1 Mill Lane", "label": "North"}'
    ask $ADMIN_TOKEN /chimneys/1/flues '{"label": "A"}'
    ask $ADMIN_TOKEN /flues/1/appliances '{"label": "Boiler", "owner": "Flat 1", "manager_id": 2}'

Sam finds a danger, and is told that the flue is `awaiting_repair`. Meg's list then has the boiler, with `"suspension":{"flue_id":1,"next":"repair"}`.

    ask $sam /flues/1/inspections '{"finding": "dangerous", "notes": "Cracked liner"}'
    ask $meg '/appliances?suspended=true'

Rob's repair leaves the flue `awaiting_reinspection`. Sam's pass, which gets the id 3, leaves it `clear`.

    ask $rob /flues/1/repairs '{"description": "Relined"}'
    ask $sam /flues/1/inspections '{"finding": "passed"}'

Sam certifies the flue and then the boiler on that pass. Both certificates are `valid`, and Meg sees that the boiler is too.

    ask $sam /inspections/3/certificates '{}'
    ask $sam /inspections/3/certificates '{"appliance_id": 1}'
    ask $meg /appliances/1

### In production

`stet release` builds the server, which then needs `DATABASE_URL` too. `HOST`, `PORT` and `HOSTS` say where it listens, and which names it answers to. `GET /healthz` needs no token, and answers `ok`. It doesn't check the database.

Several copies can share a database. Give them all the same `TZ`, such as Europe/Berlin, since that decides which day work was done on. Nothing checks that they share one.

To upgrade, stop every old copy, and then start the new build, which brings the database up to date. An old copy that's left running may fail to record work, and an old build may refuse to start afterward.

## Routes

Each of these takes a bearer token, and a `?` marks an optional field. *Workers* are sweeps, repairers and administrators. *Viewers* are sweeps, administrators and managers. A list has up to 100 `items`, and if it has a `next`, pass that as `after` to get more. NOTES.md has the rules that must always hold, and the finer points.

### Setting up

| Route | Who | Body or filters |
|-|-|-|
| `POST /accounts` | admin | `name`, `role` (`manager`, `sweep`, `repairer` or `admin`) |
| `POST /accounts/:id/token` | admin | No body, or `{}` |
| `GET /accounts` | admin | |
| `POST /chimneys` | admin | `address`, `label` |
| `POST /chimneys/:id/flues` | admin | `label` |
| `POST /flues/:id/appliances` | admin | `label`, `owner`, `manager_id` |
| `GET /chimneys`, `/flues/:id` | workers | |
| `GET /flues` | workers | `chimney_id?`, `standing?` |

Each appliance has one flue and one manager, and a flue may serve several managers.

A request for a token returns a new one, and ends the last that the account was given. With any field, it gets 400 and ends none. `ADMIN_TOKEN` always signs in as account 1. To end it, change the setting and restart every copy, which doesn't end the tokens that were given out with it.

### Qualifying sweeps

| Route | Who | Body or filters |
|-|-|-|
| `POST /qualifications` | admin | `sweep_id`, `first_day`, `last_day` (both included) |
| `POST /qualifications/:id/withdrawal` | admin | `from`, the first day on which it doesn't count, and `all?` |
| `GET /qualifications` | workers | `sweep_id?` |

To correct a mistaken qualification, withdraw it. The reply's `others` has the ids, lowest first, of that sweep's other qualifications that still count on some day on or after `from`. To strike a sweep off, add `"all": true`, which withdraws every one that they have on record.

A sweep only needs a qualification to end a suspension, so one who's struck off may still inspect and certify. To shut them out, give their account a new token, and keep it from them.

### Inspecting and repairing

| Route | Who | Body or filters |
|-|-|-|
| `POST /flues/:id/inspections` | sweep | `finding` (`passed`, `defective` or `dangerous`), `notes?`, `inspected_at?` |
| `POST /flues/:id/repairs` | repairer | `description`, `repaired_at?` |
| `GET /flues/:id/inspections`, `/flues/:id/repairs` | workers | |

The reply to an inspection or a repair has the flue's `standing`. That's `clear`, or else the flue is suspended, and `awaiting_repair` or `awaiting_reinspection`. A `defective` finding suspends nothing.

Times are RFC 3339. Work with no time counts as done when the desk receives it, so give the time when you enter it late. Otherwise a repair from before a danger could count toward clearing it. A past date is taken on trust, so a danger with a mistyped year can let an old repair count too. Enter a misdated danger again, with its right date.

A danger or a defect that's dated ahead is recorded as if it had given no time. A pass, a repair or a move that's dated ahead gets 400. So does any time that can't be read, or whose local day is before the year 1.

### Certifying, and seeing what's suspended

| Route | Who | Body or filters |
|-|-|-|
| `POST /inspections/:id/certificates` | the sweep who made it | `appliance_id?`. Without one, it certifies the flue |
| `GET /certificates`, `/certificates/:id` | viewers | `flue_id?`, `appliance_id?` |
| `GET /appliances`, `/appliances/:id` | viewers | `suspended?` and `retired?` (`true` or `false`), `flue_id?` |

A certificate rests on the latest inspection of a clear flue, which has to have passed. It lasts 365 days, counting the day of that inspection.

An appliance's or a certificate's `status` is `valid`, `suspended` or `expired`. An appliance may also be `uncertified` or `retired`, and a certificate `ended`. A suspended appliance's `suspension` has the `flue_id`, and whether `repair` or `reinspection` comes `next`. Any other's is null.

Sweeps and administrators see everything. A manager sees their own appliances, with all their moves and certificates. They see a flue's own certificates while they have an appliance on it that isn't retired.

### Moving, handing over and retiring appliances

| Route | Who | Body or filters |
|-|-|-|
| `POST /appliances/:id/moves` | repairer | `from_flue_id`, `to_flue_id`, `description`, `moved_at?` |
| `GET /appliances/:id/moves` | viewers | Oldest first |
| `POST /appliances/:id/handover` | admin | `manager_id`, `owner?` |
| `POST /appliances/:id/retirement` | admin | No body, or `{}` |

A move gets 409 `wrong_flue` unless the appliance is on `from_flue_id`, and `out_of_order` unless any `moved_at` is later than its previous move. It ends all of the appliance's certificates. A new one gets 409 `before_move` unless its inspection was made after the move, whichever was entered first.

An appliance *carries* a suspension if it's moved while it's suspended, or if a danger is entered late and it has left that flue since the finding. Certifying it then gets 409 `appliance_suspended`. Unless its present flue is suspended too, its `suspension` names the flue that it left, and `reinspection`.

To lift that, a qualified sweep has to pass its present flue. The pass has to be made after both the move and the danger, and entered after both. If it's already on record, the sweep enters it again with the same `inspected_at`.

A handover or a retirement replies with the appliance. Retiring one ends its certificates, and it's then listed only with `retired=true`. Moving, handing over, certifying or retiring it gets 409 `retired`. A retirement that's sent with anything but an empty object gets 400 first, and changes nothing.

### Retrying a write

A write that's sent again with the same `idempotency-key` header is only done once, however much later it comes, so use a new key for each new write. Giving out a token is the exception.

The retry of an inspection or a repair gets the first record, with the flue's `standing` as it is now. A retried handover, retirement or certificate is shown as it is now, but a certificate's retry is refused after a day. Any other retry gets the first reply, which may be out of date.

## What's proved, and what's only tested

The rules that decide whether a flue is clear, whether an appliance is suspended and whether a certificate may be issued are proved, for any records that they're given. A proof can't see inside SQL, so finding those records and saving the answers are only tested. The database also checks the main rules again at every commit.

Below, a *fault* is a defect or a danger, and a *qualified pass* is one by a sweep who was qualified on that day.

### Proved

**Clearing a flue.** A flue is clear just when a clearance was entered after each danger. A clearance is a qualified pass that was made after every repair, where some repair was done after every fault, counting only work that was entered before the pass. Otherwise reinspection comes next if a repair followed the latest fault, and repair if not. A new danger always suspends the flue, and no repair, fault or withdrawal clears it. Once a sweep is struck off from a day, a flue that has had a danger is only clear by someone else's later pass, or by one from before that day.

**Suspending an appliance.** It has a `suspension` just when it isn't retired, and its flue isn't clear or it carries one. The rule for a move takes a suspension along just when the appliance has one, or had one when it left. It keeps the time of the old flue's latest danger if that flue is suspended, and of any that the appliance still had from its last move. The suspension is lifted just when a qualified pass was entered after the appliance got it, and made after both the move and the danger.

**Certifying.** No route issues a certificate unless it has found that the caller's own inspection passed and is the latest, that the flue is clear, and that the 365 days haven't run out. It must also have found that any appliance isn't retired, carries no suspension, and hasn't been moved since the inspection.

**Dating work.** The rule for an inspection keeps a past time, and dates any other on receipt, except that it refuses a pass that's dated ahead. The rule for a repair never gives a time after its receipt. The rule for a move never changes a time that's given, and refuses one that's dated ahead or out of order. With none, it takes the latest of the receipt, the appliance's last move, and the last inspection of either flue.

**Callers and replies.** A caller is let in as a sweep, a repairer, a worker or a viewer just when they have such a role, and a manager is held to their own account. A `GET` of appliances or certificates has every row that the database returned, and calls it `retired`, `ended` or `suspended` just when that row says so. Each appliance comes with its flue and its `suspension`, and their list leads on to its next page. The rule for a withdrawal's `others` picks just those that still count.

### Checked as it runs

A manager is sent only their own appliances, and no certificate of anyone else's appliance. That's checked on every call, and a row that isn't theirs gets a 500. It's proved that the four routes that show appliances and certificates make this check.

The database refuses a commit if a flue's standing, or what an appliance carries, isn't what the records give. It also refuses a danger that misses an appliance which has left, a move that leaves a suspension behind, an unsound certificate, work in the wrong role, and any change to past work. It takes on trust each record's time and day, and which danger and inspections a carried suspension is said to follow. src/database.stet lists these rules.

### Only tested

- Generated work, qualifications, certificates, moves, retirements and handovers are compared with a plain model, for two managers in three time zones. That covers finding all of a manager's suspended appliances, how one stood when it left a flue, whom a late danger reaches, and which of two suspensions is named. It also covers what's `valid`, `expired`, `uncertified` or ended, and whom a withdrawal reaches.
- The database's rule for a flue agrees with the proved one on every history of up to four entries over three days, and on generated ones.
- Tests show that good requests are accepted and saved with the right time and day, and that bad ones are refused in the right order. They also cover tokens, letting in an administrator, which role each route asks for, filters, pages of certificates, and which moves and flues' certificates a manager sees.
- No reply to a manager changes when a neighbor's appliance is added, certified, moved, or suspended through another flue. But ids are given out in order, so gaps in them show how many other records there are.
- Races, retries and crashes are simulated, and databases from four earlier builds are upgraded with every status as it was.
- The scripts in test/ run two copies at once, 20,000 flues and 4,000 carried suspensions. slow/ten_years.py, which the gate doesn't run, shows that a manager lists their share of 800,000 certificates about as fast as an administrator lists all, or faster. One page can still take a second or two, if a large manager has few certificates among very many.
