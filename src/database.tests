// These write to the database directly, as a faulty route or another program might.
import keys
import sql
import server/scenarios
import server/test_db
import ./desk { Site, add_site, inspect, qualify, repair, with_server }

with scenarios
with Keys, keys.KeyChecks = desk.fake_keys()

fn breaks_rule(rule: Str, statement: sql.Statement) -> Bool {
  with db.Pool = db.new_pool(), db.Db = test_db.of_scene() {
    db.transaction(tx => tx.execute(statement)) catch e { return "{e.detail()}".contains(rule) }
  }

  false
}

fn refuses_clearance() -> Bool {
  breaks_rule("clear_only_after_reinspection", "update flue set standing = 'clear'")
}

test "the database refuses to call a flue clear until it's been repaired and passed" {
  with_server(() => {
    Site { flue, sweep, repairer, .. } = add_site()
    _ = qualify(sweep, "2027-02-01", "2027-02-10")
    _ = inspect(sweep, flue, "dangerous", "2027-02-02T10:00:00Z")
    expect refuses_clearance()

    _ = repair(repairer, flue, "2027-02-01T10:00:00Z")
    _ = inspect(sweep, flue, "passed", "2027-02-03T10:00:00Z")
    expect refuses_clearance()

    _ = repair(repairer, flue, "2027-02-04T10:00:00Z")
    _ = inspect(sweep, flue, "passed", "2027-02-11T10:00:00Z")
    expect refuses_clearance()

    _ = inspect(sweep, flue, "passed", "2027-02-10T10:00:00Z")
    expect not refuses_clearance()
  })
}

test "the database refuses a danger or a withdrawal that leaves the flue clear" {
  with_server(() => {
    Site { flue, sweep, repairer, .. } = add_site()
    _ = (qualify(sweep), inspect(sweep, flue, "dangerous"), repair(repairer, flue))
    expect inspect(sweep, flue, "passed").text_at("standing") == "clear"

    rule = "clear_only_after_reinspection"
    expect breaks_rule(rule, "update qualification set withdrawn_from = first_day")
    expect breaks_rule(rule, """
      insert into inspection (flue_id, sweep_id, finding, notes, inspected_at, day)
      values ({flue}, {sweep.id}, 'dangerous', '', '2027-01-01T10:00:00Z', '2027-01-01')
      """)
  })
}

test "the database refuses a certificate for a suspended flue" {
  with_server(() => {
    Site { flue, sweep, .. } = add_site()
    passed = desk.pass(sweep, flue)
    _ = inspect(sweep, flue, "dangerous")
    expect breaks_rule(
      "certified_only_when_clear",
      """
        insert into certificate (inspection_id, flue_id, valid_until)
        values ({passed}, {flue}, '2028-01-01')
        """,
    )
  })
}

test "the database refuses to change or remove an inspection or a repair" {
  with_server(() => {
    Site { flue, sweep, repairer, .. } = add_site()
    _ = (inspect(sweep, flue, "dangerous"), repair(repairer, flue))
    expect breaks_rule("inspection_is_final", "update inspection set finding = 'passed'")
    expect breaks_rule("inspection_is_kept", "delete from inspection")
    expect breaks_rule("repair_is_final", "update repair set repaired_at = now()")
    expect breaks_rule("repair_is_kept", "delete from repair")
  })
}
