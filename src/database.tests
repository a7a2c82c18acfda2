// Tests of the database's rules. These write to it directly, as a faulty route or another program
// might.
import keys
import time { Date }
import server/scenarios { checkpoint }
import server/test_db
import ./building { Building, add_building, days_ago, old_pass_of_b }
import ./clearance { Kind, Qualification, Standing, Work }
import ./desk { Person, Site, add_site, inspect, qualify, repair, with_server }
import ./direct_sql { breaks_rule, insert_inspection, standing_rule, storable_standings }

with scenarios
with Keys, keys.KeyChecks = desk.fake_keys()

fn refuses_clearance() -> Bool {
  breaks_rule(standing_rule, "update flue set standing = 'clear'")
}

test "the database refuses to call a flue clear until it's been repaired and passed" {
  with_server(() => {
    Site { flue, sweep, repairer, .. } = add_site()
    _ = qualify(sweep, "2027-02-01", "2027-02-10")
    _ = inspect(sweep, flue, "dangerous", "2027-02-02T10:00:00Z")
    expect refuses_clearance()

    _ = repair(repairer, flue, "2027-02-01T10:00:00Z")
    _ = inspect(sweep, flue, "passed", "2027-02-03T10:00:00Z")
    expect refuses_clearance()

    _ = repair(repairer, flue, "2027-02-04T10:00:00Z")
    _ = inspect(sweep, flue, "passed", "2027-02-11T10:00:00Z")
    expect refuses_clearance()

    _ = inspect(sweep, flue, "passed", "2027-02-10T10:00:00Z")
    expect not refuses_clearance()
  })
}

test "the database refuses a danger or a withdrawal that leaves the flue clear" {
  with_server(() => {
    Site { flue, sweep, repairer, .. } = add_site()
    _ = (qualify(sweep), inspect(sweep, flue, "dangerous"), repair(repairer, flue))
    expect inspect(sweep, flue, "passed").text_at("standing") == "clear"

    expect breaks_rule(standing_rule, "update qualification set withdrawn_from = first_day")
    expect breaks_rule(
      standing_rule,
      insert_inspection(flue, sweep.id, "dangerous", "2027-01-01T10:00:00Z"),
    )
  })
}

test "the database takes just one standing at each stage, and none from the next flue" {
  with_server(() => {
    Site { chimney, flue, sweep, repairer, .. } = add_site()
    next_flue = desk.add_flue(chimney, "B")
    _ = qualify(sweep)
    _ = inspect(sweep, flue, "dangerous", "2027-02-01T10:00:00Z")
    _ = repair(repairer, next_flue, "2027-02-02T10:00:00Z")
    expect storable_standings(flue) == [:awaiting_repair]
    expect storable_standings(next_flue) == [:clear]

    _ = repair(repairer, flue, "2027-02-02T10:00:00Z")
    _ = inspect(sweep, next_flue, "passed", "2027-02-03T10:00:00Z")
    expect storable_standings(flue) == [:awaiting_reinspection]

    // A lesser defect uses up the repair.
    _ = inspect(sweep, flue, "defective", "2027-02-03T10:00:00Z")
    _ = inspect(sweep, flue, "passed", "2027-02-04T10:00:00Z")
    expect storable_standings(flue) == [:awaiting_repair]

    // This pass was made between two repairs.
    _ = repair(repairer, flue, "2027-02-05T10:00:00Z")
    _ = repair(repairer, flue, "2027-02-07T10:00:00Z")
    _ = inspect(sweep, flue, "passed", "2027-02-06T10:00:00Z")
    _ = inspect(sweep, next_flue, "dangerous", "2027-02-20T10:00:00Z")
    expect storable_standings(flue) == [:awaiting_reinspection]

    _ = inspect(sweep, flue, "passed", "2027-02-08T10:00:00Z")
    expect storable_standings(flue) == [:clear]
  })
}

test "the database refuses a repair, a pass or a qualification that leaves the standing behind" {
  with_server(() => {
    Site { flue, sweep, repairer, .. } = add_site()
    _ = inspect(sweep, flue, "dangerous", "2027-02-01T10:00:00Z")
    expect breaks_rule(standing_rule, """
      insert into repair (flue_id, repairer_id, description, repaired_at, day)
      values ({flue}, {repairer.id}, 'Relined', '2027-02-02T10:00:00Z', '2027-02-02')
      """)

    _ = repair(repairer, flue, "2027-02-02T10:00:00Z")
    _ = qualify(sweep, "2027-02-04", "2027-02-04")
    expect breaks_rule(
      standing_rule,
      insert_inspection(flue, sweep.id, "passed", "2027-02-04T10:00:00Z"),
    )

    _ = inspect(sweep, flue, "passed", "2027-02-03T10:00:00Z")
    expect breaks_rule(standing_rule, """
      insert into qualification (sweep_id, first_day, last_day)
      values ({sweep.id}, '2027-02-03', '2027-02-03')
      """)
  })
}

fn february(day: Int) -> Date { Date.of(2027, 2, day) else panic("February has that day") }

// Every history of up to four entries, of any kinds, on three days in any order.
fn short_histories(worker_id: Int) -> List<List<Work>> {
  days = [february(1), february(2), february(3)]
  entries = Kind.all.flat_map(kind => {
    days.map(day => Work { kind, worker_id, done_at: day.start_of_day(), day })
  })

  var all: List<List<Work>> = [[]], longest: List<List<Work>> = [[]]
  for _ in 0..4 {
    longest = longest.flat_map(history => entries.map(work => history + [work]))
    all += longest
  }

  all
}

// Stores each history on a new flue, with the standing that the proved rule gives it. The commit
// fails if the database's rule gives any of them another.
fn store_with_proved_standings(site: Site, histories: [List<Work>], held: Qualification) {
  standings = histories.map(history => clearance.standing(history, [held]))
  expect Standing.all.all(standing => standings.has(standing))

  var flues = List<Int>(), kinds = List<Kind>(), days = List<Date>()
  for at, history in histories {
    for work in history {
      flues.push(site.flue + 1 + at)
      kinds.push(work.kind)
      days.push(work.day)
    }
  }

  with db.Pool = db.new_pool(), db.Db = test_db.of_scene() {
    db.transaction(tx => {
      tx.execute("""
        insert into flue (id, chimney_id, label, standing)
        select {site.flue} + n, {site.chimney}, n, standing
        from unnest({standings}::text[]) with ordinality given (standing, n)
        """)
      tx.execute("""
        with work as (
          select *, day::timestamp at time zone 'UTC' as done_at
          from unnest({flues}::bigint[], {kinds}::text[], {days}::date[])
            with ordinality given (flue_id, kind, day, id)),
        repaired as (
          insert into repair (id, flue_id, repairer_id, description, repaired_at, day)
          select id, flue_id, {site.repairer.id}, '', done_at, day from work where kind = 'repair')
        insert into inspection (id, flue_id, sweep_id, finding, notes, inspected_at, day)
        select id, flue_id, {site.sweep.id}, kind, '', done_at, day from work where kind <> 'repair'
        """)
      tx.execute("analyze flue, inspection, repair")
    })
  }
}

test "the database's rule agrees with the proved one on every short history" {
  set_time_limit(5m)
  with_server(() => {
    site = add_site()
    expect qualify(site.sweep, "2027-02-01", "2027-02-03").status() == 201
    held = Qualification {
      sweep_id: site.sweep.id,
      first_day: february(1),
      last_day: february(3),
      withdrawn_from: none,
    }

    store_with_proved_standings(site, short_histories(site.sweep.id), held)
    expect test_db.rows("select count(*) from flue") == [[some("22622")]]
  })
}

fn certificate_breaks_rule(
  rule: Str,
  inspection: Int,
  days: Int = 365,
  appliance: Int? = none,
) -> Bool {
  breaks_rule(rule, """
    insert into certificate (inspection_id, flue_id, appliance_id, valid_until)
    select id, flue_id, {appliance}, day + {days}::int - 1 from inspection where id = {inspection}
    """)
}

test "the database refuses a certificate for a suspended flue, or on a failed inspection" {
  with_server(() => {
    Site { flue, sweep, .. } = add_site()
    failed = inspect(sweep, flue, "defective").int_at("inspection.id")
    expect certificate_breaks_rule("certified_only_when_clear", failed)

    _ = inspect(sweep, flue, "dangerous")
    expect certificate_breaks_rule("certified_only_when_clear", desk.pass(sweep, flue))
  })
}

test "the database refuses a certificate on an earlier inspection, or for another term" {
  with_server(() => {
    Site { flue, sweep, .. } = add_site()
    latest = desk.pass(sweep, flue, "2027-02-02T10:00:00Z")
    earlier = desk.pass(sweep, flue, "2027-02-01T10:00:00Z")
    expect certificate_breaks_rule("certified_on_latest_inspection", earlier)
    for days in [364, 366] {
      expect certificate_breaks_rule("certified_for_365_days", latest, days)
    }

    expect desk.certify(sweep, latest).status() == 201
    expect breaks_rule("certificate_is_final", "update certificate set inspection_id = {earlier}")

    tied = desk.pass(sweep, flue, "2027-02-03T10:00:00Z")
    _ = inspect(sweep, flue, "defective", "2027-02-03T10:00:00Z")
    expect certificate_breaks_rule("certified_on_latest_inspection", tied)
  })
}

test "the database refuses work in the name of someone in another role" {
  with_server(() => {
    Site { flue, sweep, repairer, .. } = add_site()
    expect breaks_rule(
      "inspected_by_a_sweep",
      insert_inspection(flue, repairer.id, "passed", "2027-02-01T10:00:00Z"),
    )
    expect breaks_rule(
      "repaired_by_a_repairer",
      """
        insert into repair (flue_id, repairer_id, description, repaired_at, day)
        values ({flue}, {sweep.id}, 'Relined', '2027-02-01T10:00:00Z', '2027-02-01')
        """,
    )
  })
}

// Moves the first appliance as the route would, but records no suspension.
fn move_breaks_rule(rule: Str, mover: Person, from: Int, to: Int, age: Duration = 0s) -> Bool {
  breaks_rule(rule, """
    with logged as (
      insert into move (appliance_id, from_flue_id, to_flue_id, repairer_id, description, moved_at)
      values (1, {from}, {to}, {mover.id}, 'Reconnected', now() - {age}) returning id)
    update appliance set flue_id = {to}, move_id = (select id from logged), carried_from = null,
      late_danger_id = null
    where id = 1
    """)
}

test "the database gives an appliance another flue only by a repairer's move, which is final" {
  with_server(() => {
    Building { a, b, c, sam, rob, .. } = add_building()
    expect breaks_rule("flue_changes_by_a_move", "update appliance set flue_id = {b}")
    expect move_breaks_rule("flue_changes_by_a_move", rob, c, b)
    expect move_breaks_rule("moved_by_a_repairer", sam, a, b)

    expect desk.move(rob, 1, a, b).status() == 201
    expect breaks_rule("move_is_final", "update move set description = 'Swept'")
    expect breaks_rule(
      "appliance_has_latest_move",
      """
        insert into move (appliance_id, from_flue_id, to_flue_id, repairer_id, description, moved_at)
        values (1, {b}, {c}, {rob.id}, 'Reconnected', now())
        """,
    )

    expect desk.move(rob, 1, b, a).status() == 201
    expect breaks_rule("move_is_kept", "delete from move where to_flue_id = {b}")
  })
}

test "the database refuses a move that's dated before the appliance's last" {
  with_server(() => {
    Building { a, b, c, rob, .. } = add_building()
    expect desk.move(rob, 1, a, b, "2027-02-02T10:00:00Z").status() == 201
    expect breaks_rule(
      "moved_in_order",
      """
        with logged as (
          insert into move
            (appliance_id, from_flue_id, to_flue_id, repairer_id, description, moved_at)
          values (1, {b}, {c}, {rob.id}, 'Reconnected', '2027-02-02T09:59:59Z') returning id)
        update appliance set flue_id = {c}, move_id = (select id from logged) where id = 1
        """,
    )
  })
}

test "the database refuses a certificate on another flue's inspection, or one from before a move" {
  with_server(() => {
    Building { a, b, boiler, rob, .. } = add_building()
    rule = "certified_on_present_flue"
    expect certificate_breaks_rule(rule, old_pass_of_b, appliance: boiler)

    moved = desk.move(rob, boiler, a, b).int_at("id")
    expect certificate_breaks_rule(rule, old_pass_of_b, appliance: boiler)
    expect breaks_rule(
      "certified_after_move",
      """
        insert into certificate (inspection_id, flue_id, appliance_id, move_id, valid_until)
        select id, flue_id, {boiler}, {moved}, day + 364 from inspection where id = {old_pass_of_b}
        """,
    )
  })
}

test "the database refuses to change or remove an inspection or a repair" {
  with_server(() => {
    Site { flue, sweep, repairer, .. } = add_site()
    _ = (inspect(sweep, flue, "dangerous"), repair(repairer, flue))
    expect breaks_rule("inspection_is_final", "update inspection set finding = 'passed'")
    expect breaks_rule("inspection_is_kept", "delete from inspection")
    expect breaks_rule("repair_is_final", "update repair set repaired_at = now()")
    expect breaks_rule("repair_is_kept", "delete from repair")
  })
}

test "the database refuses to bring back a retired appliance, or to certify it" {
  with_server(() => {
    Site { flue, boiler, sweep, .. } = add_site()
    _ = desk.retire(boiler)
    expect breaks_rule("retirement_is_final", "update appliance set is_retired = false")
    passed = desk.pass(sweep, flue)
    expect certificate_breaks_rule("certified_unless_retired", passed, appliance: boiler)
  })
}

test "the database refuses a move that leaves a suspension behind, or a certificate under one" {
  with_server(() => {
    Building { a, b, c, boiler, sam, una, rob, .. } = add_building()
    _ = (inspect(una, a, "dangerous"), desk.pass(sam, b, days_ago(1)))
    expect move_breaks_rule("leaves_free_only_after_a_pass", rob, a, b)

    // By their dates alone, these two could leave free.
    expect move_breaks_rule("move_takes_suspension_along", rob, a, b, age: 24h * 2)
    moved = desk.move(rob, boiler, a, b, days_ago(2)).int_at("id")
    expect move_breaks_rule("move_takes_suspension_along", rob, b, c)

    passed = desk.pass(una, b)
    expect breaks_rule(
      "certified_unless_carrying",
      """
        insert into certificate (inspection_id, flue_id, appliance_id, move_id, valid_until)
        select id, flue_id, {boiler}, {moved}, day + 364 from inspection where id = {passed}
        """,
    )
  })
}

test "the database refuses to lift a carried suspension without a qualified pass, or to keep it" {
  with_server(() => {
    Building { a, b, boiler, sam, una, rob, .. } = add_building()
    rule = "carried_until_each_is_lifted"
    _ = (inspect(una, a, "dangerous"), desk.move(rob, boiler, a, b), desk.pass(una, b))
    expect breaks_rule(rule, "update appliance set carried_from = null")
    expect breaks_rule(
      rule,
      insert_inspection(b, sam.id, "passed", "{Moment.from_ms(checkpoint().at)}"),
    )

    _ = desk.pass(sam, b)
    expect breaks_rule(rule, "update appliance set carried_from = {a} where id = {boiler}")
    expect breaks_rule(rule, "update qualification set withdrawn_from = first_day")
  })
}

test "the database refuses a danger that misses an appliance which was on the flue" {
  with_server(() => {
    Building { a, b, boiler, sam, rob, .. } = add_building()
    _ = desk.move(rob, boiler, a, b, "2027-02-06T10:00:00Z")

    // This suspends the flue and not the boiler, so the insert below breaks just the one rule.
    _ = inspect(sam, a, "dangerous", "2027-02-07T10:00:00Z")
    expect breaks_rule(
      "danger_suspends_those_that_left",
      insert_inspection(a, sam.id, "dangerous", "2027-02-06T10:00:00Z"),
    )
  })
}

test "the database refuses to lift a late danger's suspension by an old pass, or to forget it" {
  with_server(() => {
    Building { a, b, boiler, sam, rob, .. } = add_building()
    rule = "carried_until_each_is_lifted"
    _ = (desk.move(rob, boiler, a, b), desk.pass(sam, b))
    _ = inspect(sam, a, "dangerous", "2027-02-01T10:00:00Z")
    expect breaks_rule(rule, "update appliance set carried_from = null")
    expect breaks_rule(
      "late_danger_lasts_until_a_move",
      "update appliance set carried_from = null, late_danger_id = null",
    )

    _ = desk.pass(sam, b)
    expect breaks_rule(rule, "update appliance set carried_from = {a} where id = {boiler}")
    expect breaks_rule(rule, "update qualification set withdrawn_from = first_day")
  })
}

test "the database refuses to free an appliance by a pass of the flue that it had left" {
  with_server(() => {
    Building { a, b, c, sam, rob, .. } = add_building()
    rule = "leaves_free_only_after_a_pass"
    _ = (inspect(sam, a, "dangerous", days_ago(10)), repair(rob, a, days_ago(9)))
    _ = desk.pass(sam, a, days_ago(7))
    expect move_breaks_rule(rule, rob, a, b, age: 24h * 8)
    expect not move_breaks_rule(rule, rob, a, b, age: 24h * 6)

    _ = (inspect(sam, a, "dangerous", days_ago(10)), desk.pass(sam, b, days_ago(3)))
    expect move_breaks_rule(rule, rob, b, c, age: 24h * 4)
  })
}
