// The tables and their rules. Every statement in the program is checked against them when it's
// tested. The steps below are a history, so read this guide for how things stand today, and bring
// it up to date when you add one.
//
// ## Tables
// Each has an `id`, and a `?` marks a column that may be null. The library adds a table for
// idempotency keys.
// - account: name, role, token_hash?
// - qualification: sweep_id, first_day, last_day, withdrawn_from?
// - chimney: address, label. The two are unique together.
// - flue: chimney_id, label, standing. The label is unique in its chimney.
// - inspection: flue_id, sweep_id, finding, notes, inspected_at, day, recorded_at
// - repair: flue_id, repairer_id, description, repaired_at, day, recorded_at
// - appliance: flue_id, manager_id, label, owner, is_retired, move_id?, carried_from?,
//   late_danger_id?
// - move: appliance_id, from_flue_id, to_flue_id, repairer_id, description, moved_at,
//   carried_from?, danger_at?, last_inspection_id?
// - certificate: inspection_id, flue_id, appliance_id?, move_id?, valid_until, issued_at. A flue or
//   an appliance has at most one on each inspection.
//
// Inspections and repairs share a sequence, so their ids give the order in which they were entered.
// An appliance's `move_id` is its latest move. A certificate's is what that was when it was issued,
// so the certificate has ended once they differ. No certificate or appliance stores a status.
//
// Two columns are named `carried_from`, and each is a flue. A move's is the suspension that it took
// along, and never changes. An appliance's is the one that it still carries, which may come from
// its `late_danger_id` instead. carried.stet explains these, `danger_at` and `last_inspection_id`.
//
// ## Rules in force
// Any other rule below has been dropped.
// - Work is done in the right role: inspected_by_a_sweep, repaired_by_a_repairer and
//   moved_by_a_repairer.
// - Records stay as they are: inspection_is_final, inspection_is_kept, repair_is_final,
//   repair_is_kept, move_is_final, move_is_kept, certificate_is_final and retirement_is_final.
// - A flue has the standing that its history gives it: standing_follows_history.
// - A new certificate has a sound basis: certified_only_when_clear, certified_on_latest_inspection
//   and certified_for_365_days.
// - Its appliance is fit for it: certified_on_present_flue, certified_after_move,
//   certified_unless_retired and certified_unless_carrying.
// - An appliance is where its moves put it: appliance_has_latest_move, flue_changes_by_a_move and
//   moved_in_order.
// - A move leaves no suspension behind: move_takes_suspension_along and
//   leaves_free_only_after_a_pass.
// - A late danger reaches the appliances that left: danger_suspends_those_that_left and
//   late_danger_lasts_until_a_move.
// - Only a qualified pass ends a carried suspension: carried_until_each_is_lifted.
import server/db
import server/db_rules
import server/idempotency_sql

pub type Migrations {}

// At startup the server runs any of these that it hasn't run before. To change a table, add a step
// at the end, and never edit one that has run.
pub Migrations is db.Schema {
  steps = [
    // Another app has another id, so neither starts on the other's database.
    db.app_id("74700ec8f197eaa1"),
    idempotency_sql.create_table,
    db.step(
      "create_account",
      """
        create table account (
          id bigserial primary key,
          name text not null,
          role text not null check (role in ('manager', 'repairer', 'sweep', 'admin')),
          token_hash bytea unique);
        insert into account (name, role) values ('admin', 'admin')
        """,
    ),
    db.step(
      "create_chimney_and_flue",
      """
        create table chimney (
          id bigserial primary key,
          address text not null,
          label text not null,
          unique (address, label));
        create table flue (
          id bigserial primary key,
          chimney_id bigint not null references chimney,
          label text not null,
          unique (chimney_id, label))
        """,
    ),
    db.step(
      "create_appliance",
      """
        create table appliance (
          id bigserial primary key,
          flue_id bigint not null references flue,
          manager_id bigint not null references account,
          label text not null,
          owner text not null);
        create index appliance_by_flue on appliance (flue_id, id);
        create index appliance_by_manager on appliance (manager_id, id)
        """,
    ),
    db.step(
      "create_qualification",
      """
        create table qualification (
          id bigserial primary key,
          sweep_id bigint not null references account,
          first_day date not null,
          last_day date not null check (last_day >= first_day),
          withdrawn_from date);
        create index qualification_by_sweep on qualification (sweep_id, id)
        """,
    ),
    // Repairs take their ids from work_id too, so the ids give the order of a flue's entries.
    // `standing` is what history.stet last worked out for the flue.
    db.step(
      "create_inspection",
      """
        create sequence work_id;
        create table inspection (
          id bigint primary key default nextval('work_id'),
          flue_id bigint not null references flue,
          sweep_id bigint not null references account,
          finding text not null check (finding in ('passed', 'defective', 'dangerous')),
          notes text not null,
          inspected_at timestamptz not null,
          day date not null,
          recorded_at timestamptz not null default now());
        create index inspection_by_flue on inspection (flue_id, id);
        alter table flue add column standing text not null default 'clear'
          check (standing in ('clear', 'awaiting_repair', 'awaiting_reinspection'));
        create index flue_by_standing on flue (standing, id)
        """,
    ),
    db_rules.on_update("inspection_is_final", "inspection", "false"),
    db_rules.on_delete("inspection_is_kept", "inspection", "false"),
    db.step(
      "create_repair",
      """
        create table repair (
          id bigint primary key default nextval('work_id'),
          flue_id bigint not null references flue,
          repairer_id bigint not null references account,
          description text not null,
          repaired_at timestamptz not null,
          day date not null,
          recorded_at timestamptz not null default now());
        create index repair_by_flue on repair (flue_id, id)
        """,
    ),
    db_rules.on_update("repair_is_final", "repair", "false"),
    db_rules.on_delete("repair_is_kept", "repair", "false"),
    db.step(
      "index_inspection_by_sweep",
      "create index inspection_by_sweep on inspection (sweep_id, day)",
    ),
    // standing_follows_history has since taken this rule's place.
    db_rules.always(
      "clear_only_after_reinspection",
      "flue",
      """
        standing <> 'clear'
        or not exists (select 1 from inspection where flue_id = flue.id and finding = 'dangerous')
        or exists (
          select 1 from inspection pass join qualification held on held.sweep_id = pass.sweep_id
          where pass.flue_id = flue.id and pass.finding = 'passed'
            and pass.day between held.first_day and held.last_day
            and (held.withdrawn_from is null or pass.day < held.withdrawn_from)
            and pass.id > (
              select max(id) from inspection where flue_id = flue.id and finding = 'dangerous')
            and pass.inspected_at > (
              select min(repaired_at) from repair
              where flue_id = flue.id and repaired_at > (
                select max(inspected_at) from inspection
                where flue_id = flue.id and finding = 'dangerous')))
        """,
    ),
    // A certificate with no appliance is the flue's own.
    db.step(
      "create_certificate",
      """
        alter table inspection add unique (id, flue_id);
        alter table appliance add unique (id, flue_id);
        create table certificate (
          id bigserial primary key,
          inspection_id bigint not null,
          flue_id bigint not null,
          appliance_id bigint,
          valid_until date not null,
          issued_at timestamptz not null default now(),
          foreign key (inspection_id, flue_id) references inspection (id, flue_id),
          foreign key (appliance_id, flue_id) references appliance (id, flue_id));
        create unique index certified_once on certificate (inspection_id, coalesce(appliance_id, 0));
        create index certificate_by_flue on certificate (flue_id, id);
        create index certificate_by_appliance on certificate (appliance_id, valid_until)
        """,
    ),
    db_rules.on_insert(
      "certified_only_when_clear",
      "certificate",
      """
        exists (select 1 from flue where id = new.flue_id and standing = 'clear')
        and exists (select 1 from inspection where id = new.inspection_id and finding = 'passed')
        """,
    ),
    // This says in SQL what clearance.stet proves, so no route can store any other standing. It
    // keeps running maximums, since a subquery for each pass is quadratic on a long history. The
    // qualifications are joined, so that a change to one only checks that sweep's flues.
    db_rules.always(
      "standing_follows_history",
      "flue",
      """
        standing = case
          when not exists (
            select 1 from inspection where flue_id = flue.id and finding = 'dangerous')
          then 'clear'
          else (
            select case
              when max(entry.id) filter (
                  where entry.is_qualified_pass
                    and entry.last_fault < entry.last_repair and entry.last_repair < entry.done_at)
                > max(entry.id) filter (where entry.kind = 'dangerous')
              then 'clear'
              when max(entry.last_fault) < max(entry.last_repair) then 'awaiting_reinspection'
              else 'awaiting_repair' end
            from (
              select work.id, work.kind, work.done_at, work.is_qualified_pass,
                max(work.done_at) filter (where work.kind in ('defective', 'dangerous'))
                  over (order by work.id) as last_fault,
                max(work.done_at) filter (where work.kind = 'repair')
                  over (order by work.id) as last_repair
              from (
                select made.id, made.finding as kind, made.inspected_at as done_at,
                  made.finding = 'passed' and held.id is not null as is_qualified_pass
                from inspection made left join qualification held on held.sweep_id = made.sweep_id
                  and made.day between held.first_day and held.last_day
                  and (held.withdrawn_from is null or made.day < held.withdrawn_from)
                where made.flue_id = flue.id
                union all
                select id, 'repair', repaired_at, false from repair where flue_id = flue.id
              ) work
            ) entry)
          end
        """,
    ),
    db_rules.drop("clear_only_after_reinspection"),
    // A fault that was found at the very same moment counts as later.
    db_rules.on_insert(
      "certified_on_latest_inspection",
      "certificate",
      """
        not exists (
          select 1 from inspection basis join inspection other on other.flue_id = basis.flue_id
          where basis.id = new.inspection_id and (other.inspected_at > basis.inspected_at
            or (other.inspected_at = basis.inspected_at and other.finding <> 'passed')))
        """,
    ),
    db_rules.on_insert(
      "certified_for_365_days",
      "certificate",
      "new.valid_until = (select day + 364 from inspection where id = new.inspection_id)",
    ),
    // Otherwise an update could get around the rules for a new one.
    db_rules.on_update("certificate_is_final", "certificate", "false"),
    db_rules.on_insert(
      "inspected_by_a_sweep",
      "inspection",
      "exists (select 1 from account where id = new.sweep_id and role = 'sweep')",
    ),
    db_rules.on_insert(
      "repaired_by_a_repairer",
      "repair",
      "exists (select 1 from account where id = new.repairer_id and role = 'repairer')",
    ),
    // The rules for a move have since taken this one's place.
    db_rules.on_update(
      "appliance_keeps_flue_and_manager",
      "appliance",
      "new.flue_id = old.flue_id and new.manager_id = old.manager_id",
    ),
    // An older build would show a retired appliance's certificates as valid, so it mustn't start.
    db.step(
      "add_appliance_is_retired",
      "alter table appliance add column is_retired boolean not null default false",
    ).block_rollback(),
    db_rules.on_update("retirement_is_final", "appliance", "not old.is_retired"),
    db_rules.on_insert(
      "certified_unless_retired",
      "certificate",
      "not exists (select 1 from appliance where id = new.appliance_id and is_retired)",
    ),
    // An appliance's `move_id` is its latest move, and a certificate's is what its appliance's was
    // when it was issued.
    db.step(
      "create_move",
      """
        create table move (
          id bigserial primary key,
          appliance_id bigint not null references appliance,
          from_flue_id bigint not null references flue,
          to_flue_id bigint not null references flue check (to_flue_id <> from_flue_id),
          repairer_id bigint not null references account,
          description text not null,
          moved_at timestamptz not null);
        create index move_by_appliance on move (appliance_id, id);
        alter table appliance add column move_id bigint references move;
        alter table certificate add column move_id bigint references move,
          drop constraint certificate_appliance_id_flue_id_fkey,
          add foreign key (appliance_id) references appliance
        """,
    ),
    db_rules.on_update("move_is_final", "move", "false"),
    db_rules.on_delete("move_is_kept", "move", "false"),
    db_rules.on_insert(
      "moved_by_a_repairer",
      "move",
      "exists (select 1 from account where id = new.repairer_id and role = 'repairer')",
    ),
    db_rules.always(
      "appliance_has_latest_move",
      "appliance",
      "move_id is not distinct from (select max(id) from move where appliance_id = appliance.id)",
    ),
    db_rules.on_update(
      "flue_changes_by_a_move",
      "appliance",
      """
        case when new.move_id is not distinct from old.move_id then new.flue_id = old.flue_id
        else exists (
          select 1 from move
          where id = new.move_id and from_flue_id = old.flue_id and to_flue_id = new.flue_id) end
        """,
    ),
    db_rules.on_insert(
      "certified_on_present_flue",
      "certificate",
      """
        new.appliance_id is null or exists (
          select 1 from appliance where id = new.appliance_id and flue_id = new.flue_id
            and move_id is not distinct from new.move_id)
        """,
    ),
    db_rules.on_insert(
      "certified_after_move",
      "certificate",
      """
        new.move_id is null or (select moved_at from move where id = new.move_id)
          < (select inspected_at from inspection where id = new.inspection_id)
        """,
    ),
    db_rules.drop("appliance_keeps_flue_and_manager"),
    // A move's `carried_from` is the flue that the appliance was suspended through just before it.
    // The appliance has the same for as long as it carries that suspension.
    db.step(
      "add_carried_from",
      """
        alter table move add column carried_from bigint references flue;
        alter table appliance add column carried_from bigint references flue
        """,
    ),
    // move_takes_suspension_along has since taken this rule's place.
    db_rules.on_update(
      "move_carries_suspension",
      "appliance",
      """
        new.move_id is not distinct from old.move_id or (
          new.carried_from is not distinct from (
            select case when standing = 'clear' then old.carried_from else id end
            from flue where id = old.flue_id)
          and new.carried_from is not distinct from (
            select carried_from from move where id = new.move_id))
        """,
    ),
    db_rules.on_insert(
      "certified_unless_carrying",
      "certificate",
      """
        not exists (
          select 1 from appliance where id = new.appliance_id and carried_from is not null)
        """,
    ),
    db.step(
      "index_move_by_destination",
      """
        create index move_by_destination on move (to_flue_id);
        create index appliance_by_move on appliance (move_id)
        """,
    ),
    // carried_until_lifted has since taken this rule's place.
    db_rules.always(
      "carried_follows_history",
      "appliance",
      """
        is_retired or carried_from is not distinct from (
          select move.carried_from from move where move.id = appliance.move_id and not exists (
            select 1 from inspection pass join qualification held on held.sweep_id = pass.sweep_id
            where pass.flue_id = move.to_flue_id and pass.finding = 'passed'
              and pass.inspected_at > move.moved_at
              and pass.day between held.first_day and held.last_day
              and (held.withdrawn_from is null or pass.day < held.withdrawn_from)))
        """,
    ),
    // Without this, that rule would read a flue's whole history for each appliance on it.
    db.step(
      "index_inspection_by_time",
      "create index inspection_by_time on inspection (flue_id, inspected_at)",
    ),
    // `danger_at` is when the latest danger behind a move's `carried_from` was found, and
    // `last_inspection_id` is the new flue's last that was entered before the move. Older moves
    // need neither, since they're dated no earlier than both. An older build would lift by
    // `moved_at` alone, and the rule below would then refuse its inspections, so it mustn't start.
    db.step(
      "add_what_a_move_follows",
      """
        alter table move add column danger_at timestamptz,
          add column last_inspection_id bigint references inspection
        """,
    ).block_rollback(),
    // carried_until_each_is_lifted has since taken this rule's place.
    db_rules.always(
      "carried_until_lifted",
      "appliance",
      """
        is_retired or carried_from is not distinct from (
          select move.carried_from from move where move.id = appliance.move_id and not exists (
            select 1 from inspection pass join qualification held on held.sweep_id = pass.sweep_id
            where pass.flue_id = move.to_flue_id and pass.finding = 'passed'
              and pass.inspected_at > greatest(move.moved_at, move.danger_at)
              and (move.last_inspection_id is null or pass.id > move.last_inspection_id)
              and pass.day between held.first_day and held.last_day
              and (held.withdrawn_from is null or pass.day < held.withdrawn_from)))
        """,
    ),
    db_rules.drop("carried_follows_history"),
    // A move with no time may tie with the one that overtook it.
    db_rules.on_insert(
      "moved_in_order",
      "move",
      """
        not exists (
          select 1 from move
          where appliance_id = new.appliance_id and id < new.id and moved_at > new.moved_at)
        """,
    ),
    db.step("index_move_by_origin", "create index move_by_origin on move (from_flue_id, moved_at)"),
    // standing_follows_history sees to the appliances that are still on the flue.
    db_rules.on_insert(
      "danger_suspends_those_that_left",
      "inspection",
      """
        new.finding <> 'dangerous' or not exists (
          select 1 from move join appliance on appliance.id = move.appliance_id
          where move.from_flue_id = new.flue_id and move.moved_at >= new.inspected_at
            and not appliance.is_retired and appliance.carried_from is null)
        """,
    ),
    // `late_danger_id` is the last danger that was entered after an appliance's latest move, and
    // that it had been exposed to. Any pass that lifts its suspension would lift an earlier one's.
    // An older build would miss these, so it mustn't start.
    db.step(
      "add_late_danger",
      """
        alter table appliance add column late_danger_id bigint references inspection;
        create index appliance_by_late_danger on appliance (late_danger_id)
          where late_danger_id is not null
        """,
    ).block_rollback(),
    db_rules.on_update(
      "late_danger_lasts_until_a_move",
      "appliance",
      """
        case when new.move_id is distinct from old.move_id then new.late_danger_id is null
        else coalesce(new.late_danger_id, 0) >= coalesce(old.late_danger_id, 0) end
        """,
    ),
    // Like standing_follows_history, this says in SQL what carried.stet proves. It reaches the
    // flue through the move, so that no write checks an appliance that has never been moved.
    db_rules.always(
      "carried_until_each_is_lifted",
      "appliance",
      """
        is_retired or carried_from is not distinct from (
          select brought.flue_id from move, lateral (values
              (1, move.carried_from, move.danger_at, move.last_inspection_id),
              (2, (select flue_id from inspection where id = appliance.late_danger_id),
                null, appliance.late_danger_id)
            ) brought (place, flue_id, danger_at, last_id)
          where move.id = appliance.move_id and brought.flue_id is not null and not exists (
            select 1 from inspection pass join qualification held on held.sweep_id = pass.sweep_id
            where pass.flue_id = move.to_flue_id and pass.finding = 'passed'
              and pass.inspected_at > greatest(move.moved_at, brought.danger_at)
              and (brought.last_id is null or pass.id > brought.last_id)
              and pass.day between held.first_day and held.last_day
              and (held.withdrawn_from is null or pass.day < held.withdrawn_from))
          order by brought.place desc limit 1)
        """,
    ),
    db_rules.drop("carried_until_lifted"),
    // This goes by dates alone, whatever the order of the paperwork. `since` is the later of the
    // last danger before the appliance left, and its arrival if it brought a suspension.
    db_rules.on_update(
      "leaves_free_only_after_a_pass",
      "appliance",
      """
        new.move_id is not distinct from old.move_id or new.carried_from is not null or exists (
          select 1 from move departure, lateral (
            select greatest(
              (select max(inspected_at) from inspection where flue_id = old.flue_id
                and finding = 'dangerous' and inspected_at <= departure.moved_at),
              (select moved_at from move where id = old.move_id
                and (carried_from is not null or old.late_danger_id is not null))) as since) unsafe
          where departure.id = new.move_id and (unsafe.since is null or exists (
            select 1 from inspection pass join qualification held on held.sweep_id = pass.sweep_id
            where pass.flue_id = old.flue_id and pass.finding = 'passed'
              and pass.inspected_at > unsafe.since and pass.inspected_at <= departure.moved_at
              and pass.day between held.first_day and held.last_day
              and (held.withdrawn_from is null or pass.day < held.withdrawn_from))))
        """,
    ),
    // A move takes along the suspension that the appliance has. If there's none, it can only take
    // one that a later pass has ended, and the rule above says when it has to.
    db_rules.on_update(
      "move_takes_suspension_along",
      "appliance",
      """
        new.move_id is not distinct from old.move_id or exists (
          select 1 from move join flue on flue.id = old.flue_id
          where move.id = new.move_id and move.carried_from is not distinct from new.carried_from
            and case
              when flue.standing <> 'clear' then new.carried_from = flue.id
              when old.carried_from is not null then new.carried_from = old.carried_from
              else new.carried_from is null or exists (
                select 1 from inspection
                where flue_id = flue.id and finding = 'passed' and inspected_at > move.moved_at) end)
        """,
    ),
    db_rules.drop("move_carries_suspension"),
  ]
}
